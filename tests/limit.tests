// The hard limit, and tasks that wait for room, through the package's public calls.

import marker { Heap, Task }
import ./helpers { ann, bo, collect, ask, finish_cycle, only_report, tight_heap }

test "a new heap has no limit, and one below the heap's size is refused" {
  expect Heap.new(goal: 100, root_slots: 0).limit() is none

  var heap = tight_heap()
  expect heap.set_limit(815) fails :limit_too_low
  expect heap.limit() == 1000 and heap.goal() == 1_000_000
  heap.set_limit(816)
  expect heap.limit() == 816
}

test "an object that just fits is granted at once" {
  var heap = tight_heap()
  _ = ask(edit heap, ann, 184)
  expect heap.size() == 1000
}

test "an object that's a byte too large is granted once the limit is removed" {
  var heap = tight_heap()
  expect ask(edit heap, ann, 185) fails :wait
  expect heap.size() == 816

  heap.set_limit(none)
  expect heap.is_waiting(ann)
  _ = ask(edit heap, ann, 185)
  expect heap.size() == 1001 and heap.limit() is none and not heap.is_waiting(ann)
}

test "the smaller of the goal and the limit is the goal of each cycle that starts" {
  var heap = tight_heap()
  heap.start_cycle()
  heap.set_limit(2000)
  expect finish_cycle(edit heap).goal == 1000

  for (goal, limit, expected) in [(5000, 2000, 2000), (900, 2000, 900), (900, 800, 800)] {
    heap.set_limit(limit)
    heap.set_goal(goal)
    expect collect(edit heap).goal == expected and heap.goal() == goal
  }

  heap.set_limit(none)
  expect collect(edit heap).goal == 900
}

test "a limit below the goal starts the first cycle at half of the limit" {
  var heap = Heap.new(goal: 1_000_000, root_slots: 10, slice_budget: 1)
  heap.set_limit(1000)
  _ = ask(edit heap, ann, 404)
  expect heap.size() == 500 and not heap.is_marking()
  _ = ask(edit heap, ann, 16)
  expect heap.is_marking()
}

test "an object that can't fit beside the roots is out of memory at once" {
  var heap = tight_heap()
  expect ask(edit heap, ann, 969) fails :out_of_memory
  expect not heap.is_marking() and heap.finished_cycles == 0 and not heap.is_waiting(ann)
  expect ask(edit heap, ann, 968) fails :wait
}

test "a small object isn't held up by a large one that wouldn't fit yet" {
  var heap = tight_heap()
  expect ask(edit heap, ann, 700) fails :wait
  _ = ask(edit heap, bo, 16)
  expect heap.size() == 832 and heap.is_waiting(ann) and not heap.is_waiting(bo)
}

// A tight heap whose garbage has been freed, so that 700 bytes are kept for Ann. Bo waits for 100.
fn heap_with_kept_room() -> Heap {
  var heap = tight_heap()
  expect ask(edit heap, ann, 700) fails :wait
  for _ in 0..2 { heap.idle() }
  expect heap.size() == 216 and not heap.is_marking()
  expect ask(edit heap, bo, 100) fails :wait
  heap
}

test "the task that has waited longest gets the room that was kept for it" {
  var heap = heap_with_kept_room()
  _ = ask(edit heap, ann, 700)
  expect heap.size() == 916
}

test "kept room is released when its task gives up" {
  var heap = heap_with_kept_room()
  heap.give_up(ann)
  _ = ask(edit heap, bo, 100)
  expect heap.size() == 316
}

test "others can have what's left beside the kept room" {
  var heap = heap_with_kept_room()
  _ = ask(edit heap, Task(3), 84)
  _ = ask(edit heap, ann, 700)
  expect heap.size() == 1000
}

test "room that's kept for another task can make a wait hopeless" {
  var heap = heap_with_kept_room()
  expect ask(edit heap, bo, 100) fails :wait
  expect ask(edit heap, bo, 100) fails :out_of_memory
  expect heap.size() == 216 and heap.is_waiting(ann)
}

test "no room is kept while a lower limit leaves too little for it" {
  var heap = heap_with_kept_room()
  heap.set_limit(915)
  _ = ask(edit heap, bo, 100)
  expect heap.size() == 316 and heap.is_waiting(ann)
}

test "an object that fits is granted, even if its own slice frees room for a task that waits" {
  var heap = tight_heap()
  for _ in 0..2 { expect ask(edit heap, ann, 700) fails :wait }
  _ = ask(edit heap, bo, 184)
  expect heap.size() == 400 and heap.finished_cycles == 1 and heap.is_waiting(ann)
}

// A heap whose goal and limit are 1,000,000, in which Bo has left this much garbage.
fn littered_heap(root_slots: Int, garbage: Int) -> Heap {
  var heap = Heap.new(goal: 1_000_000, root_slots)
  heap.set_limit(1_000_000)
  _ = ask(edit heap, bo, garbage)
  heap
}

// Returns false if the task is told to wait, and fails if it's out of memory.
fn is_granted(edit heap: Heap, task: Task, bytes: Int) -> Bool {
  _ = ask(edit heap, task, bytes) catch :wait { return false }
  true
}

test "two tasks whose objects don't fit together both keep getting them" {
  var heap = littered_heap(root_slots: 1500, garbage: 300_000)
  var loads = "", others = ""
  for _ in 0..1000 {
    loads.add(if is_granted(edit heap, ann, 700_000) { "g" } else { "w" })
    others.add(if is_granted(edit heap, bo, 300_000) { "g" } else { "w" })
  }

  expect loads.first_bytes(3) == "wwg"
  expect not loads.contains("wwww") and not others.contains("wwww")
}

test "a loader gets its object while another task makes short-lived ones" {
  var heap = littered_heap(root_slots: 10_000, garbage: 400_000)
  while not is_granted(edit heap, ann, 800_000) {
    for _ in 0..1000 {
      if not is_granted(edit heap, bo, 100) { break }
    }

    expect heap.finished_cycles < 3
  }

  expect heap.finished_cycles < 3
}

// A tight heap in which 700 bytes are kept for Ann, though Bo's garbage is still in their way.
fn heap_with_expected_room() -> Heap {
  var heap = tight_heap()
  expect ask(edit heap, ann, 700) fails :wait
  _ = ask(edit heap, bo, 100)
  expect heap.size() == 916
  expect finish_cycle(edit heap).survived_bytes == 316
  expect ask(edit heap, bo, 16) fails :wait
  heap
}

test "room is kept for an object that would fit beside what a cycle found" {
  var heap = heap_with_expected_room()
  expect ask(edit heap, ann, 700) fails :wait
  _ = ask(edit heap, ann, 700)
  expect heap.size() == 916
}

test "giving up releases the tasks that were held up for an object that didn't fit yet" {
  var heap = heap_with_expected_room()
  heap.give_up(ann)
  _ = ask(edit heap, bo, 16)
  expect heap.size() == 332
}
