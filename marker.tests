import ./tests/helpers { ann, bo, collect, finish_cycle }

// A heap of 8,024 bytes that takes 1,000 units to mark, and whose first cycle has just started. Its
// goal makes the runway 21,333 bytes, of which the first 15,999 cost a unit for every 16.
fn marking_heap() -> Heap {
  var heap = Heap.new(goal: 42_666, root_slots: 1, slice_budget: 100)
  heap.set(heap.roots(), 0, heap.allocate(ann, 997, payload: 8))
  heap.start_cycle()
  heap
}

test "a cycle starts when an allocation would pass the trigger, and frees the garbage" {
  var heap = Heap.new(goal: 2000, root_slots: 1, slice_budget: 1)
  kept = heap.allocate(ann, 0)
  heap.set(heap.roots(), 0, kept)
  garbage = heap.allocate(ann, 0, payload: 944)
  expect heap.size() == 1000 and not heap.is_marking()

  fresh = heap.allocate(ann, 0)
  expect heap.is_marking()
  report = finish_cycle(edit heap)
  expect heap.has(kept) and heap.has(fresh) and not heap.has(garbage)
  expect (report.start_bytes, report.peak_bytes, report.survived_bytes) == (1000, 1016, 56)
  expect report.number == 1 and report.goal == 2000 and heap.take_reports().is_empty()
}

test "each task is charged in proportion to what it allocates" {
  var heap = marking_heap()
  for _ in 0..20 {
    for _ in 0..9 { _ = heap.allocate(ann, 0) }
    _ = heap.allocate(bo, 0)
  }

  // Each is rounded up.
  accounts = finish_cycle(edit heap).accounts
  expect accounts.get(ann)?.allocated == 2880 and accounts.get(ann)?.worked == 181
  expect accounts.get(bo)?.allocated == 320 and accounts.get(bo)?.worked == 21
}

test "spare time's credit spares a task from helping, but only once" {
  var heap = marking_heap()
  expect heap.idle() == 100
  _ = heap.allocate(ann, 0, payload: 1100)
  _ = heap.allocate(bo, 0, payload: 1100)

  report = finish_cycle(edit heap)
  expect report.accounts.get(ann)?.from_credit == 70 and report.accounts.get(ann)?.worked == 0
  expect report.accounts.get(bo)?.from_credit == 30 and report.accounts.get(bo)?.worked == 40
  expect report.slice_sizes == Map.of_pairs([(100, 9), (40, 1), (60, 1)])
  expect report.largest_slice() == 100 and report.slice_count() == 11
  expect (report.work, report.spare_work, report.unspent_credit) == (1000, 960, 860)
}

test "credit isn't carried into the next cycle" {
  var heap = marking_heap()
  expect finish_cycle(edit heap).unspent_credit == 1000
  heap.start_cycle()
  _ = heap.allocate(ann, 0, payload: 100)
  expect finish_cycle(edit heap).accounts.get(ann)?.from_credit == 0
}

test "a large allocation runs one slice, and only its own task can be made to pay the rest" {
  var heap = marking_heap()
  _ = heap.allocate(ann, 0, payload: 3980)
  expect heap.debt(ann) == 150 and heap.debt(bo) == 0
  expect heap.pay(bo) == 0
  expect heap.pay(ann) == 100 and heap.pay(ann) == 50 and heap.pay(ann) == 0
  expect finish_cycle(edit heap).accounts.keys() == [ann]
}

test "a debt that's left when the cycle ends is reported, and forgiven" {
  var heap = marking_heap()
  _ = heap.allocate(ann, 0, payload: 3980)
  expect finish_cycle(edit heap).accounts.get(ann)?.debt == 150
  heap.start_cycle()
  expect heap.debt(ann) == 0
}

test "writing does no marking work" {
  var heap = marking_heap()
  array = heap.get(heap.roots(), 0) else panic("it was stored")
  for slot in 0..heap.slot_count(array) { heap.set(array, slot, array) }
  report = finish_cycle(edit heap)
  expect report.spare_work == report.work and report.accounts.is_empty()
}

test "a lower goal applies to the cycle that's under way, and to the next" {
  var heap = marking_heap()
  heap.set_goal(9000)
  expect heap.goal() == 9000 and finish_cycle(edit heap).goal == 9000
  _ = heap.allocate(ann, 0, payload: 500)
  expect finish_cycle(edit heap).goal == 9000
}

test "lowering the goal does no marking, and moves no debt or credit" {
  var heap = marking_heap()
  _ = heap.allocate(ann, 0, payload: 3980)
  heap.idle()
  heap.set_goal(9000)
  expect heap.debt(ann) == 150

  report = finish_cycle(edit heap)
  expect (report.work, report.spare_work, report.unspent_credit) == (1000, 900, 900)
  expect report.slice_sizes == Map.of_pairs([(100, 10)]) and report.accounts[ann].debt == 150
}

test "spare time starts a cycle only if the next burst would" {
  var heap = Heap.new(goal: 2000, root_slots: 0)
  _ = heap.allocate(ann, 0, payload: 384)
  expect heap.idle() == 0
  _ = heap.allocate(ann, 0, payload: 384)
  expect not heap.is_marking() and heap.idle() == 1 and heap.size() == 16
}

test "spare time remembers all of a burst that was larger than the goal at the time" {
  var heap = Heap.new(goal: 100, root_slots: 0)
  _ = heap.allocate(ann, 0, payload: 5984)
  heap.set_goal(20_000)
  expect heap.size() == 6016 and not heap.is_marking()
  expect heap.idle() == 1 and heap.size() == 16
}

test "a resting heap that's over its goal is marked once, and then left alone" {
  var heap = marking_heap()
  finish_cycle(edit heap)
  heap.set_goal(100)
  for _ in 0..10 { expect heap.idle() == 100 }
  expect heap.idle() == 0 and heap.finished_cycles == 2
}

test "the extreme goals and budgets work with the largest payloads" {
  var heap = Heap.new(goal: each(0, 1, 1 << 56), root_slots: 1, slice_budget: each(1, 1 << 56))
  for round in 0..50 {
    heap.set(heap.roots(), 0, heap.allocate(ann, 1, payload: 0xffff_ffff))
    if round % 7 == 0 { heap.idle() }
  }

  while heap.is_marking() { heap.idle() }
  _ = heap.take_reports()
  expect collect(edit heap).survived_bytes == 24 + 24 + 0xffff_ffff
}

// A resting heap with a goal of 1,000,000, whose only root holds an object with this payload.
fn resting_heap(payload: Count) -> Heap {
  var heap = Heap.new(goal: 1_000_000, root_slots: 1)
  heap.set(heap.roots(), 0, heap.allocate(ann, 0, payload))
  while heap.idle() > 0 {}
  heap
}

test "spare time frees what's dropped while the heap is over its goal, and then rests" {
  var heap = resting_heap(payload: 50_000_000)
  heap.set(heap.roots(), 0, none)
  while heap.idle() > 0 {}
  expect heap.size() == 24

  cycles = heap.finished_cycles
  expect heap.idle() == 0 and not heap.is_marking() and heap.finished_cycles == cycles
}

test "a write starts no cycle in spare time while the heap is within its goal" {
  payload = each(600_000, 999_960)
  var heap = resting_heap(payload)
  heap.set(heap.roots(), 0, none)
  expect heap.idle() == 0 and not heap.is_marking() and heap.size() == payload + 40
}

test "a refused write or an empty copy starts no cycle in spare time" {
  var heap = resting_heap(payload: 50_000_000)
  expect heap.set(heap.roots(), 1, none) fails :no_such_slot
  heap.copy_slots(heap.roots(), 0, heap.roots(), 0, count: 0)
  expect heap.idle() == 0
}
