// The hard limit, and tasks that wait for room, through the package's public calls.

import marker { Heap, Ref, Report, Task }

const ann = Task(1)

// A heap of 816 bytes with a limit of 1,000. An array of 184 bytes is reachable, 600 bytes are
// garbage, and marking takes 25 units.
fn tight_heap() -> Heap {
  var heap = Heap.new(goal: 1_000_000, root_slots: 2, slice_budget: 10)
  heap.set(heap.roots(), 0, heap.allocate(Task(0), 21))
  _ = ask(edit heap, Task(0), 600)
  heap.set_limit(1000)
  expect heap.size() == 816 and not heap.is_marking()
  heap
}

fn ask(edit heap: Heap, task: Task, bytes: Int) -> Ref { heap.allocate(task, 0, bytes - 16) }

fn only_report(edit heap: Heap) -> Report {
  [report] = heap.take_reports() else panic("exactly one cycle should have ended")
  report
}

fn finish_cycle(edit heap: Heap) -> Report {
  while heap.is_marking() { heap.idle() }
  only_report(edit heap)
}

test "a new heap has no limit, and one below the heap's size is refused" {
  expect Heap.new(goal: 100, root_slots: 0).limit() is none

  var heap = tight_heap()
  expect heap.set_limit(815) fails :limit_too_low
  expect heap.limit() == 1000 and heap.goal() == 1_000_000
  heap.set_limit(816)
  expect heap.limit() == 816
}

test "an object that just fits is granted at once" {
  var heap = tight_heap()
  _ = ask(edit heap, ann, 184)
  expect heap.size() == 1000
}

test "an object that's a byte too large is granted once the limit is removed" {
  var heap = tight_heap()
  expect ask(edit heap, ann, 185) fails :out_of_memory
  expect heap.size() == 816

  heap.set_limit(none)
  _ = ask(edit heap, ann, 185)
  expect heap.size() == 1001 and heap.limit() is none
}

test "the smaller of the goal and the limit is the goal of each cycle that starts" {
  var heap = tight_heap()
  heap.start_cycle()
  heap.set_limit(2000)
  expect finish_cycle(edit heap).goal == 1000

  for (goal, limit, expected) in [(5000, 2000, 2000), (900, 2000, 900), (900, 800, 800)] {
    heap.set_limit(limit)
    heap.set_goal(goal)
    heap.start_cycle()
    expect finish_cycle(edit heap).goal == expected and heap.goal() == goal
  }

  heap.set_limit(none)
  heap.start_cycle()
  expect finish_cycle(edit heap).goal == 900
}

test "a limit below the goal starts the first cycle at half of the limit" {
  var heap = Heap.new(goal: 1_000_000, root_slots: 10, slice_budget: 1)
  heap.set_limit(1000)
  _ = ask(edit heap, ann, 404)
  expect heap.size() == 500 and not heap.is_marking()
  _ = ask(edit heap, ann, 16)
  expect heap.is_marking()
}
