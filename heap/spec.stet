// The terms in which the heap states its claims. None of this is compiled. Some of it looks like
// the code that it checks, and has to stay apart from that, or one slip would change both.

part of marker

spec fn Heap.started_cycles(self) -> Int { @finished_cycles + Int(@objects.is_marking) }

// The bytes that have been allocated during the cycle that's under way.
internal spec fn Heap.grown_by(self) -> Int {
  if @cycle is some(cycle) { @objects.used.bytes - cycle.start_bytes } else { 0 }
}

// A slot has been written since the last cycle started.
spec fn Heap.is_written(self) -> Bool { @pace.first_cycle_after_write > @started_cycles() }

spec fn Heap.has_no_new_write(self, before: Heap) -> Bool {
  @pace.first_cycle_after_write == before.pace.first_cycle_after_write
}

internal spec fn Heap.goal_or_limit(self) -> Int { min(@soft_goal, @hard_limit else @soft_goal) }

internal spec fn Heap.cycle_goal(self) -> Int? {
  if @cycle is some(cycle) { cycle.goal } else { none }
}

// Between cycles, the heap can't pass 15/16 of the goal without starting one.
spec fn Heap.started_any_cycle_that_was_due(self, before: Heap) -> Bool {
  if not @is_marking() and @finished_cycles == before.finished_cycles {
    @size() <= @pace.goal - @pace.goal / 16
  }
}

// The size that the heap would have at the end of the cycle's runway.
internal spec fn Heap.ceiling(self) -> Int {
  @objects.used.bytes
    + if @cycle is some(cycle) { cycle.prices.runway - cycle.allocated } else { 0 }
}

internal proof fn paid_up_heap_is_within_ceiling(heap: Heap) {
  require heap.is_marking(), every task: Task { heap.debt(task) == 0 }
  claim heap.size() <= heap.ceiling()

  if heap.cycle is some(cycle) {
    space.work_left_is_not_negative(heap.objects)
    ledger.work_covers_paid_bills(cycle.books)
  }
}

spec fn Heap.credit(self) -> Int {
  if @cycle is some(cycle) { cycle.books.credit } else { 0 }
}

// A lower goal raises the cycle's prices, but its earlier bytes aren't billed again. This is what
// they were spared. While it stays the same, each new byte is billed at exactly its price.
internal spec fn Heap.unbilled_price_rise(self) -> Int {
  if @cycle is some(cycle) { cycle.prices.total(cycle.allocated) - cycle.books.billed() } else { 0 }
}

// A task is either charged for an object that fits, or waits for one that doesn't.
spec fn was_charged_or_waited(task: Task) -> Bool {
  (Ledger.charge(task: task) called) != (Heap.wait_for_room(task: task) called)
}

// The cost is the one that the cycle's prices have just given for these bytes.
spec fn is_price_of(bytes: Size, cost: Int) -> Bool {
  last Prices.cost(bytes: bytes) returned price and cost == price
}

// This is the work that the latest slice did.
spec fn is_last_slice(work: Int) -> Bool { last Space.mark returned done and work == done }

spec fn Heap.put_no_other_task_in_debt(self, task: Task, before: Heap) -> Bool {
  every other: Task { other == task or @debt(other) <= before.debt(other) }
}
