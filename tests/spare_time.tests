// When spare time starts a cycle, and when it lets the heap rest.

import marker { Count, Heap, Ref, Task }
import random
import ./helpers { ann, finish_cycle, marking_heap, reachable, reachable_bytes, store_somewhere }

test "within the goal, spare time starts a cycle once another burst like the last would" {
  var heap = Heap.new(goal: 2000, root_slots: 0)
  _ = heap.allocate(ann, 0, payload: 384)
  expect heap.idle() == 0
  _ = heap.allocate(ann, 0, payload: 384)
  expect not heap.is_marking() and heap.idle() == 1 and heap.size() == 16
}

test "spare time remembers all of a burst that was larger than the goal at the time" {
  var heap = Heap.new(goal: 100, root_slots: 0)
  _ = heap.allocate(ann, 0, payload: 5984)
  heap.set_goal(20_000)
  expect heap.size() == 6016 and not heap.is_marking()
  expect heap.idle() == 1 and heap.size() == 16
}

test "a resting heap that's over its goal is marked once, and then left alone" {
  var heap = marking_heap()
  finish_cycle(edit heap)
  heap.set_goal(100)
  for _ in 0..10 { expect heap.idle() == 100 }
  expect heap.idle() == 0 and heap.finished_cycles == 2
}

// A resting heap with a goal of 1,000,000, whose only root holds an object with this payload.
fn resting_heap(payload: Count) -> Heap {
  var heap = Heap.new(goal: 1_000_000, root_slots: 1)
  heap.set(heap.roots(), 0, heap.allocate(ann, 0, payload))
  while heap.idle() > 0 {}
  heap
}

test "spare time frees what's dropped while the heap is over its goal, and then rests" {
  var heap = resting_heap(payload: 50_000_000)
  heap.set(heap.roots(), 0, none)
  while heap.idle() > 0 {}
  expect heap.size() == 24

  cycles = heap.finished_cycles
  expect heap.idle() == 0 and not heap.is_marking() and heap.finished_cycles == cycles
}

test "a new heap that's over its goal rests until its first write, and is then marked once" {
  var heap = Heap.new(goal: 10, root_slots: 1)
  expect heap.size() == 24 and heap.idle() == 0
  heap.set(heap.roots(), 0, none)
  expect heap.idle() == 2 and heap.finished_cycles == 1
  expect heap.idle() == 0
}

test "a write starts no cycle in spare time while the heap is within its goal" {
  payload = each(600_000, 999_960)
  var heap = resting_heap(payload)
  heap.set(heap.roots(), 0, none)
  expect heap.idle() == 0 and not heap.is_marking() and heap.size() == payload + 40
}

test "a refused write or an empty copy starts no cycle in spare time" {
  var heap = resting_heap(payload: 50_000_000)
  expect heap.set(heap.roots(), 1, none) fails :no_such_slot
  heap.copy_slots(heap.roots(), 0, heap.roots(), 0, count: 0)
  expect heap.idle() == 0
}

test "once spare time has nothing to do, the heap is within its goal or has no garbage" (
  seed: u32,
) {
  var rng = random.new(seed), payloads = Map<Ref, Int>()
  var heap = Heap.new(rng.below(1000), root_slots: 4, slice_budget: rng.between(1, 10))
  for _ in 0..100 {
    for _ in 0..rng.between(1, 3) {
      live = reachable(heap)
      match rng.below(8) {
        0 | 1 | 2 => {
          payload = rng.below(500)
          object = heap.allocate(Task(1), rng.below(3), payload)
          payloads[object] = payload
          store_somewhere(edit heap, edit rng, live, object)
        }
        3 => store_somewhere(edit heap, edit rng, live, none)
        4 => heap.copy_slots(heap.roots(), rng.below(3), heap.roots(), rng.below(3), rng.below(3))
        5 => heap.set_goal(rng.below(1000))
        6 => heap.start_cycle()
        else => heap.idle()
      }
    }

    // That takes the cycle that's under way, and one more at most.
    most_cycles = heap.finished_cycles + Int(heap.is_marking()) + 1
    while heap.idle() > 0 { expect heap.finished_cycles <= most_cycles }
    expect heap.size() <= heap.goal() or heap.size() == reachable_bytes(heap, payloads)
  }
}
