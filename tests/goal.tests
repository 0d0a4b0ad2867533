// Goals that change during a cycle, through the package's public calls.

import marker { Heap, Report, Task }

const ann = Task(1)

// A heap of 800,016 bytes whose first cycle has just started.
fn marking_heap(goal: Int) -> Heap {
  var heap = Heap.new(goal, root_slots: 100_000)
  heap.start_cycle()
  heap
}

// Takes objects of 10,016 bytes until the cycle ends, and pays each debt before the next.
fn finish_within(edit heap: Heap, most_bytes: Int) -> Report {
  while heap.is_marking() {
    _ = heap.allocate(ann, 0, payload: 10_000)
    expect heap.size() <= most_bytes
    while heap.debt(ann) > 0 { heap.pay(ann) }
  }

  [report] = heap.take_reports() else panic("exactly one cycle should have ended")
  report
}

test "a cycle keeps to a goal that's lowered while it runs" {
  var heap = marking_heap(goal: each(100_000_000, 1 << 40))
  heap.set_goal(2_000_000)
  expect finish_within(edit heap, 2_010_016).goal == 2_000_000
}

test "a cycle keeps to a limit that's set below its goal, and nobody has to wait" {
  var heap = marking_heap(goal: each(100_000_000, 1 << 40))
  heap.set_limit(2_000_000)
  expect finish_within(edit heap, 2_000_000).goal == 2_000_000
}

test "a cycle whose goal drops below the heap's size ends before that grows by a sixteenth" {
  var heap = marking_heap(goal: each(100_000_000, 1 << 40))
  heap.set_goal(500_000)
  expect finish_within(edit heap, 860_033).goal == 500_000
}

test "a raised goal waits for the next cycle" {
  var heap = marking_heap(goal: 2_000_000)
  heap.set_goal(100_000_000)
  expect finish_within(edit heap, 2_010_016).goal == 2_000_000
}
