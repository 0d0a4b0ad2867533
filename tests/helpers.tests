// The tasks, heaps and steps that several files of tests share. They only make public calls.

import marker { Heap, Report, Task }

pub const ann = Task(1)
pub const bo = Task(2)

pub fn only_report(edit heap: Heap) -> Report {
  [report] = heap.take_reports() else panic("exactly one cycle should have ended")
  report
}

pub fn finish_cycle(edit heap: Heap) -> ignorable Report {
  while heap.is_marking() { heap.idle() }
  only_report(edit heap)
}

// Finishes the cycle that's under way, or else a new one.
pub fn collect(edit heap: Heap) -> ignorable Report {
  heap.start_cycle()
  finish_cycle(edit heap)
}
