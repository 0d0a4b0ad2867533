// The tasks, heaps and steps that several files of tests share. They only make public calls.

import marker { Heap, Ref, Report, Task }
import random

pub const ann = Task(1)
pub const bo = Task(2)

pub fn only_report(edit heap: Heap) -> Report {
  [report] = heap.take_reports() else panic("exactly one cycle should have ended")
  report
}

pub fn finish_cycle(edit heap: Heap) -> ignorable Report {
  while heap.is_marking() { heap.idle() }
  only_report(edit heap)
}

// Finishes the cycle that's under way, or else a new one.
pub fn collect(edit heap: Heap) -> ignorable Report {
  heap.start_cycle()
  finish_cycle(edit heap)
}

// A heap of 8,024 bytes that takes 1,000 units to mark, and whose first cycle has just started. Its
// goal makes the runway 21,333 bytes, of which the first 15,999 cost a unit for every 16.
pub fn marking_heap() -> Heap {
  var heap = Heap.new(goal: 42_666, root_slots: 1, slice_budget: 100)
  heap.set(heap.roots(), 0, heap.allocate(ann, 997, payload: 8))
  heap.start_cycle()
  heap
}

pub fn reachable(heap: Heap) -> List<Ref> {
  var found = Set.of([heap.roots()]), pending = [heap.roots()] + List<Ref>()
  while pending.pop() is some(object) {
    for slot in 0..heap.slot_count(object) {
      if heap.get(object, slot) is some(target) and not found.has(target) {
        found.add(target)
        pending.push(target)
      }
    }
  }

  found.keys()
}

pub fn reachable_bytes(heap: Heap, payloads: Map<Ref, Int>) -> Int {
  reachable(heap).sum(object => 16 + 8 * heap.slot_count(object) + (payloads.get(object) else 0))
}

pub fn store_somewhere(edit heap: Heap, edit rng: random.Rng, objects: [Ref], value: Ref?) {
  object = rng.choice(objects) else panic("the roots are always there")
  count = heap.slot_count(object)
  if count > 0 { heap.set(object, rng.below(count), value) }
}

pub fn ask(edit heap: Heap, task: Task, bytes: Int) -> Ref { heap.allocate(task, 0, bytes - 16) }

// A heap of 816 bytes with a limit of 1,000. An array of 184 bytes is reachable, the object of 600
// bytes that's also returned is garbage, and marking takes 25 units.
pub fn tight_heap_and_garbage() -> (Heap, Ref) {
  var heap = Heap.new(goal: 1_000_000, root_slots: 2, slice_budget: 10)
  heap.set(heap.roots(), 0, heap.allocate(Task(0), 21))
  garbage = ask(edit heap, Task(0), 600)
  heap.set_limit(1000)
  expect heap.size() == 816 and not heap.is_marking()
  (heap, garbage)
}

pub fn tight_heap() -> Heap { tight_heap_and_garbage().0 }

// Asks until it's given the object, and fails if it's out of memory.
pub fn wait_for(edit heap: Heap, task: Task, payload: Int) -> Ref {
  loop {
    return heap.allocate(task, 0, payload) catch :wait { continue }
  }
}
