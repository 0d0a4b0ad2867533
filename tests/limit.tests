// Setting the hard limit, and the requests that it settles at once. waiting.tests and
// kept_room.tests have those that must wait.

import marker { Heap }
import ./helpers { ann, ask, collect, finish_cycle, tight_heap }

test "a new heap has no limit, and one below the heap's size is refused" {
  expect Heap.new(goal: 100, root_slots: 0).limit() is none

  var heap = tight_heap()
  expect heap.set_limit(815) fails :limit_too_low
  expect heap.limit() == 1000 and heap.goal() == 1_000_000
  heap.set_limit(816)
  expect heap.limit() == 816
}

test "an object that just fits is granted at once" {
  var heap = tight_heap()
  _ = ask(edit heap, ann, 184)
  expect heap.size() == 1000
}

test "an object that's a byte too large is granted once the limit is removed" {
  var heap = tight_heap()
  expect ask(edit heap, ann, 185) fails :wait
  expect heap.size() == 816

  heap.set_limit(none)
  expect heap.is_waiting(ann)
  _ = ask(edit heap, ann, 185)
  expect heap.size() == 1001 and heap.limit() is none and not heap.is_waiting(ann)
}

test "the smaller of the goal and the limit is the goal of each cycle that starts" {
  var heap = tight_heap()
  heap.start_cycle()
  heap.set_limit(2000)
  expect finish_cycle(edit heap).goal == 1000

  for (goal, limit, expected) in [(5000, 2000, 2000), (900, 2000, 900), (900, 800, 800)] {
    heap.set_limit(limit)
    heap.set_goal(goal)
    expect collect(edit heap).goal == expected and heap.goal() == goal
  }

  heap.set_limit(none)
  expect collect(edit heap).goal == 900
}

test "a limit below the goal starts the first cycle at half of the limit" {
  var heap = Heap.new(goal: 1_000_000, root_slots: 10, slice_budget: 1)
  heap.set_limit(1000)
  _ = ask(edit heap, ann, 404)
  expect heap.size() == 500 and not heap.is_marking()
  _ = ask(edit heap, ann, 16)
  expect heap.is_marking()
}

test "an object that can't fit beside the roots is out of memory at once" {
  var heap = tight_heap()
  expect ask(edit heap, ann, 969) fails :out_of_memory
  expect not heap.is_marking() and heap.finished_cycles == 0 and not heap.is_waiting(ann)
  expect ask(edit heap, ann, 968) fails :wait
}
