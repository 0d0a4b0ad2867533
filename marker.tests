import ./tests/helpers {
  ann, ask, bo, collect, finish_cycle, marking_heap, only_report, tight_heap_and_garbage,
}

test "a cycle starts when an allocation would pass the trigger, and frees the garbage" {
  var heap = Heap.new(goal: 2000, root_slots: 1, slice_budget: 1)
  kept = heap.allocate(ann, 0)
  heap.set(heap.roots(), 0, kept)
  garbage = heap.allocate(ann, 0, payload: 944)
  expect heap.size() == 1000 and not heap.is_marking()

  fresh = heap.allocate(ann, 0)
  expect heap.is_marking()
  report = finish_cycle(edit heap)
  expect heap.has(kept) and heap.has(fresh) and not heap.has(garbage)
  expect (report.start_bytes, report.peak_bytes, report.survived_bytes) == (1000, 1016, 56)
  expect report.number == 1 and report.goal == 2000 and heap.take_reports().is_empty()
}

test "each task is charged in proportion to what it allocates" {
  var heap = marking_heap()
  for _ in 0..20 {
    for _ in 0..9 { _ = heap.allocate(ann, 0) }
    _ = heap.allocate(bo, 0)
  }

  // Each is rounded up.
  accounts = finish_cycle(edit heap).accounts
  expect accounts.get(ann)?.allocated == 2880 and accounts.get(ann)?.worked == 181
  expect accounts.get(bo)?.allocated == 320 and accounts.get(bo)?.worked == 21
}

test "spare time's credit spares a task from helping, but only once" {
  var heap = marking_heap()
  expect heap.idle() == 100
  _ = heap.allocate(ann, 0, payload: 1100)
  _ = heap.allocate(bo, 0, payload: 1100)

  report = finish_cycle(edit heap)
  expect report.accounts.get(ann)?.from_credit == 70 and report.accounts.get(ann)?.worked == 0
  expect report.accounts.get(bo)?.from_credit == 30 and report.accounts.get(bo)?.worked == 40
  expect report.slice_sizes == Map.of_pairs([(100, 9), (40, 1), (60, 1)])
  expect report.largest_slice() == 100 and report.slice_count() == 11
  expect (report.work, report.spare_work, report.unspent_credit) == (1000, 960, 860)
}

test "credit isn't carried into the next cycle" {
  var heap = marking_heap()
  expect finish_cycle(edit heap).unspent_credit == 1000
  heap.start_cycle()
  _ = heap.allocate(ann, 0, payload: 100)
  expect finish_cycle(edit heap).accounts.get(ann)?.from_credit == 0
}

test "a large allocation runs one slice, and only its own task can be made to pay the rest" {
  var heap = marking_heap()
  _ = heap.allocate(ann, 0, payload: 3980)
  expect heap.debt(ann) == 150 and heap.debt(bo) == 0
  expect heap.pay(bo) == 0
  expect heap.pay(ann) == 100 and heap.pay(ann) == 50 and heap.pay(ann) == 0
  expect finish_cycle(edit heap).accounts.keys() == [ann]
}

test "a debt that's left when the cycle ends is reported, and forgiven" {
  var heap = marking_heap()
  _ = heap.allocate(ann, 0, payload: 3980)
  expect finish_cycle(edit heap).accounts.get(ann)?.debt == 150
  heap.start_cycle()
  expect heap.debt(ann) == 0
}

test "an allocation that starts and ends a cycle is in its accounts, but in the next one's sizes" {
  var heap = Heap.new(goal: 1000, root_slots: 0)
  _ = ask(edit heap, ann, 600)
  expect heap.size() == 616 and not heap.is_marking() and heap.debt(ann) == 0

  first = only_report(edit heap)
  expect (first.start_bytes, first.peak_bytes, first.survived_bytes) == (16, 16, 16)
  account = first.accounts[ann]
  expect (account.allocated, account.charged, account.worked, account.debt) == (600, 2, 1, 1)

  heap.start_cycle()
  heap.idle()
  second = only_report(edit heap)
  expect (second.start_bytes, second.peak_bytes, second.survived_bytes) == (616, 616, 16)
  expect second.accounts.is_empty()
}

test "writing does no marking work" {
  var heap = marking_heap()
  array = heap.get(heap.roots(), 0) else panic("it was stored")
  for slot in 0..heap.slot_count(array) { heap.set(array, slot, array) }
  report = finish_cycle(edit heap)
  expect report.spare_work == report.work and report.accounts.is_empty()
}

test "the extreme goals and budgets work with the largest payloads" {
  var heap = Heap.new(goal: each(0, 1, 1 << 56), root_slots: 1, slice_budget: each(1, 1 << 56))
  for round in 0..50 {
    heap.set(heap.roots(), 0, heap.allocate(ann, 1, payload: 0xffff_ffff))
    if round % 7 == 0 { heap.idle() }
  }

  while heap.is_marking() { heap.idle() }
  _ = heap.take_reports()
  expect collect(edit heap).survived_bytes == 24 + 24 + 0xffff_ffff
}

// What the call's refusal prints as.
fn refusal(call: fn() fails Problem) -> Text {
  call() catch problem { return "{problem}" }
  panic("the call should have been refused")
}

test "each refusal prints as a sentence" {
  (start, garbage) = tight_heap_and_garbage()
  var heap = start
  expect refusal(() => heap.set_limit(815)) == "the heap is already larger than that limit"
  expect refusal(() => { _ = ask(edit heap, ann, 969) })
    == "the object can't fit within the heap's limit"
  for _ in 0..2 {
    expect refusal(() => { _ = ask(edit heap, ann, 500) })
      == "there's no room for the object yet, so ask again"
  }

  _ = ask(edit heap, ann, 500)
  expect refusal(() => { _ = heap.get(heap.roots(), 2) }) == "the object has no such slot"
  expect refusal(() => { _ = heap.get(garbage, 0) }) == "the object has been freed"
  expect "{Problem.full}" == "the heap can't hold more than 2^32 - 1 objects or 2^56 bytes"
}
