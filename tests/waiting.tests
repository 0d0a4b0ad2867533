// One task's wait for room: what it marks, and how the wait ends.

import marker { Heap, Task }
import random
import ./helpers {
  ann, ask, bo, finish_cycle, only_report, reachable, store_somewhere, tight_heap, wait_for,
}

test "a task that waits marks a slice each time it asks, until there's room" {
  var heap = tight_heap()
  for _ in 0..2 { expect ask(edit heap, ann, 500) fails :wait }
  expect heap.is_waiting(ann)
  _ = ask(edit heap, ann, 500)
  expect heap.size() == 716 and not heap.is_waiting(ann)

  report = only_report(edit heap)
  expect (report.goal, report.peak_bytes, report.survived_bytes) == (1000, 816, 216)
  expect report.slice_sizes == Map.of_pairs([(10, 2), (5, 1)])
  account = report.accounts[ann]
  expect (account.allocated, account.charged, account.worked) == (0, 25, 25)
  expect (account.while_waiting, account.from_credit, account.debt) == (25, 0, 0)
}

test "credit can't replace a waiting task's slice" {
  var heap = tight_heap()
  heap.start_cycle()
  heap.idle()
  expect ask(edit heap, ann, 500) fails :wait
  _ = ask(edit heap, ann, 500)

  report = only_report(edit heap)
  expect (report.spare_work, report.unspent_credit) == (10, 10)
  expect (report.accounts[ann].charged, report.accounts[ann].worked) == (15, 15)
}

test "a waiting task's slice doesn't pay its debt" {
  var heap = tight_heap()
  _ = ask(edit heap, ann, 184)
  debt = heap.debt(ann)
  expect ask(edit heap, ann, 16) fails :wait
  expect debt > 0 and heap.debt(ann) == debt
}

test "a task is out of memory once a whole cycle has left too little room, and can try afresh" {
  var heap = tight_heap()
  for _ in 0..2 { expect ask(edit heap, ann, 785) fails :wait }
  expect ask(edit heap, ann, 785) fails :out_of_memory
  expect heap.size() == 216 and not heap.is_waiting(ann) and only_report(edit heap).work == 25

  heap.set(heap.roots(), 0, none)
  _ = ask(edit heap, ann, 785)
  expect heap.size() == 817 and only_report(edit heap).slice_sizes == Map.of_pairs([(3, 1)])
}

test "a cycle that started before the wait never makes it hopeless" {
  var heap = tight_heap()
  heap.start_cycle()
  heap.set(heap.roots(), 0, none)
  for _ in 0..3 { expect ask(edit heap, ann, 785) fails :wait }
  expect only_report(edit heap).survived_bytes == 216 and heap.is_waiting(ann)

  _ = ask(edit heap, ann, 785)
  expect heap.size() == 817 and only_report(edit heap).number == 2
}

test "a cycle that others finish during the wait can make it hopeless, with no more marking" {
  var heap = tight_heap()
  expect ask(edit heap, ann, 785) fails :wait
  finish_cycle(edit heap)
  expect ask(edit heap, ann, 785) fails :out_of_memory
  expect not heap.is_marking() and heap.finished_cycles == 1
}

test "asking for a different number of bytes starts a new wait" {
  var heap = tight_heap()
  for _ in 0..2 { expect ask(edit heap, ann, 785) fails :wait }

  // This ends the first cycle, which started before the new wait.
  expect ask(edit heap, ann, 786) fails :wait
  expect heap.finished_cycles == 1

  // It's the bytes that count, and not how many of them are slots.
  expect ask(edit heap, ann, 786) fails :wait
  expect heap.allocate(ann, slots: 10, payload: 690) fails :wait
  expect ask(edit heap, ann, 786) fails :out_of_memory
}

test "giving up ends a wait, and does no marking" {
  var heap = tight_heap()
  heap.give_up(ann)
  expect ask(edit heap, ann, 700) fails :wait
  heap.give_up(bo)
  expect heap.is_waiting(ann)

  heap.give_up(ann)
  expect not heap.is_waiting(ann) and finish_cycle(edit heap).spare_work == 15
}

test "whoever else is waiting, a task that keeps asking is answered within two cycles" (seed: u32) {
  var rng = random.new(seed)
  var heap = Heap.new(goal: rng.below(4000), root_slots: 4, slice_budget: rng.between(1, 10))
  heap.set_limit(2000)
  for _ in 0..300 {
    // Most tasks ask just once, and may be left waiting.
    (task, keeps_asking) = (Task(rng.below(6)), rng.chance(0.3))
    (slots, payload) = (rng.below(10), rng.below(1 << rng.below(12)))
    (live, cycles) = (reachable(heap), heap.finished_cycles)
    loop {
      object = heap.allocate(task, slots, payload) catch problem {
        if problem is :out_of_memory { break }
        expect problem is :wait and heap.finished_cycles < cycles + 2
        if keeps_asking { continue } else { break }
      }

      store_somewhere(edit heap, edit rng, live, object)
      break
    }

    expect heap.size() <= 2000 and live.all(object => heap.has(object))
  }
}

test "a task that drops its cache when it's told to wait gets its object" {
  var heap = tight_heap()
  expect ask(edit heap, ann, 785) fails :wait
  if each(false, true) {
    heap.copy_slots(heap.roots(), 1, heap.roots(), 0, count: 1)
  } else {
    heap.set(heap.roots(), 0, none)
  }

  for _ in 0..2 { expect ask(edit heap, ann, 785) fails :wait }
  _ = ask(edit heap, ann, 785)
  expect heap.size() == 817
}

test "writing, even what was there already, earns a wait just one more cycle" {
  var heap = tight_heap()
  for _ in 0..5 {
    expect ask(edit heap, ann, 785) fails :wait
    heap.set(heap.roots(), 1, none)
  }

  expect ask(edit heap, ann, 785) fails :out_of_memory
}

// A tight heap in which Ann's wait for 785 bytes has had one more cycle for a write. She dropped
// the array just after that second cycle started.
fn heap_with_late_drop() -> Heap {
  var heap = tight_heap()
  expect ask(edit heap, ann, 785) fails :wait
  heap.set(heap.roots(), 1, none)
  for _ in 0..3 { expect ask(edit heap, ann, 785) fails :wait }
  expect heap.finished_cycles == 1 and heap.is_marking()
  heap.set(heap.roots(), 0, none)
  heap
}

test "data that's dropped once a wait's second cycle has started is too late for that wait" {
  var heap = heap_with_late_drop()
  expect ask(edit heap, ann, 785) fails :wait
  expect ask(edit heap, ann, 785) fails :out_of_memory
}

test "a task that drops its data too late gets its object if it gives up and asks afresh" {
  var heap = heap_with_late_drop()
  heap.give_up(ann)
  for _ in 0..2 { expect ask(edit heap, ann, 785) fails :wait }
  _ = ask(edit heap, ann, 785)
  expect heap.size() == 817
}

test "a refused write or an empty copy earns a wait nothing" {
  var heap = tight_heap()
  for _ in 0..2 { expect ask(edit heap, ann, 785) fails :wait }
  expect heap.set(heap.roots(), 2, none) fails :no_such_slot
  expect heap.copy_slots(heap.roots(), 0, heap.roots(), 1, count: 2) fails :no_such_slot
  heap.copy_slots(heap.roots(), 1, heap.roots(), 0, count: 0)
  expect ask(edit heap, ann, 785) fails :out_of_memory
}

test "a task that drops its data before its wait's second cycle starts gets its object" (
  seed: u32,
) {
  var rng = random.new(seed)
  var heap = Heap.new(goal: 1 << 20, root_slots: 2, slice_budget: rng.between(1, 4))
  shelf = heap.allocate(Task(0), rng.between(2, 20))
  heap.set(heap.roots(), 0, shelf)
  holder = if rng.chance(0.5) { shelf } else { heap.roots() }
  heap.set(holder, 1, heap.allocate(Task(0), 0, payload: 1000))
  heap.set_limit(2000)
  if rng.chance(0.5) { heap.start_cycle() }

  // Spare time takes it to any point before that, which may be after the first cycle has ended.
  first_cycle = 1 + Int(heap.is_marking())
  expect heap.allocate(Task(0), 0, payload: 1000) fails :wait
  for _ in 0..rng.below(30) {
    if heap.finished_cycles == first_cycle { break }
    heap.start_cycle()
    heap.idle()
  }

  match rng.below(3) {
    0 => heap.set(holder, 1, none)
    1 => heap.set(holder, 1, shelf)
    else => heap.copy_slots(shelf, 0, holder, 1, count: 1)
  }

  // The second cycle may start before the task's next turn.
  if rng.chance(0.5) { heap.start_cycle() }
  _ = wait_for(edit heap, Task(0), payload: 1000)
}
