// Decides when a cycle starts, and what allocating costs while it runs.
//
// A cycle's runway is the number of bytes that may be allocated before it has to end. A longer one
// spreads the work more thinly, but everything allocated on it survives, so cycles come more often.

import ./ledger { fractions_per_unit }
import ./store { Totals }

// A runway is at least this fraction of the heap. That limits the price of a byte, so a program
// whose live objects outgrow the goal slows down, but doesn't grind to a halt.
const shortest_runway_divisor = 16

// The goal can change, so what the pacer remembers is only limited by the largest that it could be.
const largest_goal = 1 << 56

// A cycle that starts at this size keeps within the goal, or else grows by a sixteenth at most.
pub spec fn promised_size(bytes: Int, goal: Int) -> Int { max(goal, bytes + max(bytes / 16, 1)) }

// What a byte costs at each point on the runway, in fractions of a unit of work.
//
// The first three quarters pay for the work that's expected. The last quarter pays for the most
// that there could be, so the cycle ends in time however wrong the estimate was.
pub data Prices { runway: Size, early_bytes: Size, early: Size, late: Size } where early <= late

// The cost of a cycle's first `bytes`, all together.
pub spec fn Prices.total(self, bytes: Int) -> Int {
  opaque
  if bytes <= @early_bytes { return bytes * @early }
  @early_bytes * @early + (bytes - @early_bytes) * @late
}

// A cycle that has charged for `so_far` bytes can't get past the end of its runway without billing
// more than `cost`. If that's the cost of all the marking that's left, tasks that pay finish it
// first.
pub spec fn Prices.overrun_costs_more_than(self, cost: Int, so_far: Int) -> Bool {
  (so_far <= @runway or cost < 0) and every bytes: Int {
    if bytes > so_far and bytes > @runway { @total(bytes) - @total(so_far) > cost }
  }
}

// The cost of allocating `bytes` more, when the cycle has already charged for `so_far`.
pub fn Prices.cost(self, so_far: Size, bytes: Size) -> Int {
  // So a cycle's costs add up to the same, however its bytes are split among objects and tasks.
  claim result == @total(so_far + bytes) - @total(so_far)

  early_part = min(bytes, max(@early_bytes - so_far, 0))
  early_part * @early + (bytes - early_part) * @late
}

// Prices for a cycle that has already charged for `so_far` bytes, under which no later byte costs
// less than it would have under these, or in a cycle that started now with the `fresh` ones.
pub fn Prices.raised_to(self, fresh: Prices, so_far: Size) -> Prices {
  claim result.runway == min(@runway, so_far + fresh.runway)
  claim every bytes: Int {
    if bytes >= so_far {
      result.total(bytes) - result.total(so_far)
        >= max(@total(bytes) - @total(so_far), fresh.total(bytes - so_far))
    }
  } by {
    costs_no_less(result, so_far, self, so_far, bytes - so_far)
    costs_no_less(result, so_far, fresh, 0, bytes - so_far)
  }

  Prices {
    runway: min(@runway, so_far + fresh.runway),
    early_bytes: min(@early_bytes, so_far + fresh.early_bytes),
    early: max(@early, fresh.early),
    late: max(@late, fresh.late),
  }
}

// Prices that are no lower, and turn late no later, charge no less for the next `bytes`.
proof fn costs_no_less(high: Prices, high_so_far: Int, low: Prices, low_so_far: Int, bytes: Int) {
  require bytes >= 0, high.early >= low.early, high.late >= low.late
  require high.early_bytes - high_so_far <= low.early_bytes - low_so_far
  claim high.total(high_so_far + bytes) - high.total(high_so_far)
    >= low.total(low_so_far + bytes) - low.total(low_so_far)
}

pub type Pacer {
  pub readonly goal: Size,
  // The heap's size when the last cycle ended.
  survived: Size = 0,
  // These two are estimated from earlier cycles, so they're none until one has ended.
  expected_work: Size? = none,
  wanted_runway: Size? = none,
  // A burst is the bytes that are allocated between one spell of spare time and the next.
  this_burst: Size = 0,
  last_burst: Size = 0,
  // The number of the next cycle to start.
  pub readonly next_cycle: Int = 1,
  // What `next_cycle` was when an object was last allocated or the goal changed, and when a slot
  // was last written. Each is 0 until that has happened.
  first_cycle_after_change: Int = 0,
  pub readonly first_cycle_after_write: Int = 0,
}

pub spec fn Pacer.differs_only_in_writes(self, before: Pacer) -> Bool {
  identical(self, Pacer { ..before, first_cycle_after_write: @first_cycle_after_write })
}

pub fn Pacer.new(goal: Size) -> Pacer { Pacer { goal } }

pub fn Pacer.set_goal(edit self, goal: Size) {
  if goal != @goal { @first_cycle_after_change = @next_cycle }
  @goal = goal
}

pub fn Pacer.note_allocation(edit self, bytes: Size) {
  // A program may never have spare time, and so never end its burst.
  @this_burst = min(@this_burst + bytes, largest_goal)
  @first_cycle_after_change = @next_cycle
}

pub inline fn Pacer.note_write(edit self) { @first_cycle_after_write = @next_cycle }

pub fn Pacer.note_spare_time(edit self) {
  if @this_burst > 0 { @last_burst = replace(edit @this_burst, 0) }
}

pub fn Pacer.note_cycle_start(edit self) { @next_cycle += 1 }

// Whether a slot has been written since the cycle with this number started.
pub fn Pacer.was_written_since(self, cycle: Int) -> Bool { @first_cycle_after_write > cycle }

// Spare time starts a cycle that the next burst would start anyway, so that the burst finds credit
// ready. It also starts one that may bring the heap back within its goal, since a write may have
// left garbage. Each takes something that no cycle has seen yet, or a heap that's near its goal or
// over it would be marked again and again while the program rests.
pub fn Pacer.is_due_in_spare_time(self, heap_bytes: Size) -> Bool {
  (@first_cycle_after_change == @next_cycle and heap_bytes + @last_burst > @trigger())
    or (@first_cycle_after_write == @next_cycle and heap_bytes > @goal)
}

// A cycle should start before the heap grows past this size.
pub fn Pacer.trigger(self) -> Int {
  claim result <= @goal - @goal / 16

  wanted = @wanted_runway else @longest_runway()
  @goal - max(min(wanted, @longest_runway()), @goal / shortest_runway_divisor)
}

// Taking more than half of the free room would leave the next cycle with less than this one.
fn Pacer.longest_runway(self) -> Size {
  max((@goal - @survived) / 2, @goal / shortest_runway_divisor)
}

// Sets the prices for a cycle that starts with these objects in the heap.
pub fn Pacer.prices(self, used: Totals) -> Prices {
  // The runway ends within the goal, unless the heap is nearly there already.
  claim used.bytes + result.runway <= promised_size(used.bytes, @goal)

  // Using up the runway costs enough to mark every object, reachable or not.
  claim result.early_bytes * result.early + (result.runway - result.early_bytes) * result.late
    >= used.work * fractions_per_unit

  claim if used.work > 0 {
    result.overrun_costs_more_than(used.work * fractions_per_unit, so_far: 0)
  }

  room = min(@goal - used.bytes, @longest_runway())
  runway = max(room, max(used.bytes / shortest_runway_divisor, 1))
  late_bytes = runway.ceil_div(4)
  early_bytes = runway - late_bytes

  expected = min(@expected_work else used.work, used.work)
  early = (expected * fractions_per_unit).ceil_div(max(early_bytes, 1))
  uncovered = used.work * fractions_per_unit - early * early_bytes
  Prices { runway, early_bytes, early, late: max(early, uncovered.ceil_div(late_bytes)) }
}

// What a finished cycle did. `spare_work` is the part of `work` that was done in spare time.
pub data Outcome { work: Size, spare_work: Size, allocated: Size, survived: Size }

pub fn Pacer.learn(edit self, outcome: Outcome) {
  // The estimate falls from a runway that could have been used, however much more was wanted.
  last_runway = @wanted_runway.map(wanted => min(wanted, @longest_runway()))

  @survived = outcome.survived
  work = revised(@expected_work, outcome.work)
  @expected_work = work

  // Spare time alone would have done that work within this many bytes. The answer is none if there
  // was no spare time, or so little that it overflows.
  needed = outcome.allocated.mul_div(work, outcome.spare_work, :up)

  // Half as much again fits that into the runway's early part, with a little to spare.
  bytes = min(needed else largest_goal, largest_goal / 2)
  @wanted_runway = revised(last_runway, bytes + bytes / 2)
}

// An estimate rises at once and falls slowly, since one that's too low makes tasks wait.
fn revised(estimate: Size?, observed: Size) -> Size {
  max(observed, ((estimate else observed) + observed) / 2)
}
