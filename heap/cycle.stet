// One cycle of marking: its goal, its prices and its books, from its start to its report.

part of marker

type Cycle {
  goal: Size,
  start_bytes: Size,
  prices: Prices,
  books: Ledger,
  allocated: Size = 0,
  work: Size = 0,
  slice_sizes: Map<Int, Int> = Map(),
}
  claim @books.billed() >= 0 and @books.work() == @work

// Passing the end of the runway would take the bills past all the work that the cycle could take.
spec fn Cycle.is_on_pace(self, objects: Space) -> Bool {
  most_work = @work + objects.work_left()
  unbilled = most_work * ledger.fractions_per_unit - @books.billed()
  most_work <= objects.used.work
    and objects.used.work > 0
    and @prices.overrun_costs_more_than(unbilled, so_far: @allocated)
}

fn Cycle.take_lower_goal(edit self, pace: Pacer, objects: Space) {
  if pace.goal >= @goal { return }

  // The fresh prices pay for marking the whole heap, and not just the rest, since credit from the
  // work that's been done may yet be spent. They may still be lower than the ones that it had.
  @prices = @prices.raised_to(pace.prices(objects.used), so_far: @allocated)
  @goal = pace.goal
}

// All that a cycle frees was there when it started. `allocated` wouldn't do for this, since it has
// bytes that were charged for and aren't in the heap yet.
fn Cycle.found_bytes(self, objects: Space) -> Int {
  freed = objects.last_peak - objects.used.bytes
  @start_bytes - freed
}

fn Cycle.outcome(self, objects: Space) -> Outcome {
  Outcome {
    work: @work,
    spare_work: @books.earned,
    allocated: @allocated,
    survived: objects.used.bytes,
  }
}

fn Cycle.report(take self, number: Int, objects: Space) -> Report {
  Report {
    number,
    goal: @goal,
    start_bytes: @start_bytes,
    peak_bytes: objects.last_peak,
    survived_bytes: objects.used.bytes,
    work: @work,
    spare_work: @books.earned,
    unspent_credit: @books.credit,
    slice_sizes: @slice_sizes,
    accounts: @books.accounts,
  }
}
