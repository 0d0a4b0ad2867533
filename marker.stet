// An incremental garbage collector for a simulated heap. It marks in short slices while the program
// keeps writing, and tasks pay for what they allocate with marking work, unless spare time already
// has. README.md has an example.
//
// Sizes are in simulated bytes: an object takes 16, and 8 for each slot, and its payload. Work is
// in units: marking takes one for each object, and one for each of its slots.

pub module

// This file has the calls. Its parts have the `Heap` type itself, and the rules behind them.
part heap/state, heap/cycle, heap/pacing, heap/waiting, heap/spec, heap/waiting_spec

import ./collector/ledger { Ledger }
import ./collector/line { Line, Wait }
import ./collector/pacer { Outcome, Pacer, Prices }
import ./collector/problem
import ./collector/space { Space }
import ./collector/store

// Refers to an object. It doesn't keep the object alive, and once that's freed, the heap refuses
// it. Use it only with the heap that it came from.
pub type Ref = store.Ref

// A number of the caller's choosing, as in `Task(1)`, that says whom to charge.
pub type Task = ledger.Task

// Why a call was refused: `:freed`, `:no_such_slot`, `:full`, `:wait`, `:out_of_memory` or
// `:limit_too_low`. Each prints as a sentence.
pub type Problem = problem.Problem

// A number of slots, or of bytes of payload.
pub type Count = store.Count

// The most units of work that one slice may do.
pub type Budget = Int where 1 <= it <= 1 << 56

// `goal` is the size in bytes that the heap should stay within. Besides making the calls below, you
// can read a heap's `slice_budget` and `finished_cycles`.
pub fn Heap.new(goal: Size, root_slots: Count, slice_budget: Budget = 1000) -> Heap {
  claim result.slice_budget == slice_budget and result.limit() is none
  claim every task: Task { result.debt(task) == 0 }

  Heap { slice_budget, objects: Space.new(root_slots), soft_goal: goal, pace: Pacer.new(goal) }
}

// The one object that's never freed. Whatever can be reached from its slots is kept too.
pub fn Heap.roots(self) -> Ref {
  claim never panics

  @objects.roots()
}

// Returns a new object whose slots are empty. `payload` is bytes that are counted but not stored.
//
// During a cycle the task pays first, with at most one slice, and owes the rest. Store the object
// somewhere reachable before the next `allocate`, `pay` or `idle`, which may free it otherwise.
//
// If the object doesn't fit within the limit, the task runs one slice to make room. The call may
// then fail with `:wait`, which means ask again or `give_up`, or with `:out_of_memory`.
pub fn Heap.allocate(edit self, task: Task, slots: Count, payload: Count = 0) -> Ref fails Problem {
  spec asked = 16 + 8 * slots + payload

  claim if succeeds {
    @has(result) and if @is_marking() { @objects.protects([result]) }
  }

  claim if fails :wait or fails :out_of_memory { Space.allocate never called }
  claim if fails and @finished_cycles == old @finished_cycles { @size() == (old self).size() }
  claim if succeeds { @started_any_cycle_that_was_due(old self) }

  // The task is charged once, at the cycle's price, and then pays just as `pay` would.
  claim if succeeds and ((old self).is_marking() or @is_marking()) { was_charged_or_waited(task) }
  claim Ledger.charge.calls.size <= 1 and @put_no_other_task_in_debt(task, old self)
  claim before Ledger.charge(_, payer, size, cost) {
    payer == task and size == asked and is_price_of(size, cost)
  }

  claim after Ledger.charge(_, payer, _, _) returned _ { Heap.pay(task: payer) called }

  // Its slice is booked once, in full, and to this task.
  claim Ledger.repay.calls.size + Ledger.book_waiting.calls.size == Space.mark.calls.size
  claim before Ledger.repay(_, payer, work) { payer == task and is_last_slice(work) }
  claim before Ledger.book_waiting(_, payer, work) { payer == task and is_last_slice(work) }

  // It's only told to wait for a good reason, and it takes nothing that another task is waiting
  // for.
  claim if not fails :full { @is_waiting(task) == (fails :wait) }
  claim if fails :wait { Space.mark called }
  claim if fails :wait { @was_right_to_say_wait(task, asked, old self) }
  claim if fails :wait { @had_to_prolong_any_longest_wait(task, asked, old self) }
  claim @respected_other_waits(task, old self)

  bytes = store.object_bytes(slots, payload)
  if @waiting.wait_of(task) is some(wait) and wait.bytes != bytes { @give_up(task) }
  if not @objects.has_room_for(bytes) { fail :full }

  if @fits(task, bytes) { @charge(task, bytes) } else { @wait_for_room(task, bytes) }

  @pace.note_allocation(bytes)
  object = @objects.allocate(slots, payload)
  @waiting.leave(task)
  object
}

// Returns what's in one of the object's slots, or none if it's empty.
pub inline fn Heap.get(self, object: Ref, slot: Int) -> Ref? fails Problem {
  claim never panics

  @objects.get(object, slot)
}

// Stores a reference in one of the object's slots, or empties it. This never runs a slice.
pub inline fn Heap.set(edit self, object: Ref, slot: Int, value: Ref?) fails Problem {
  claim if succeeds { @is_written() } else { @has_no_new_write(old self) }

  @objects.set(object, slot, value)
  @pace.note_write()
}

// Gives `count` of the target's slots, starting at `to`, what the source's held, starting at
// `from`. The two runs may overlap. This never runs a slice, and if it fails, it changes nothing.
//
// Fails with `:freed` if either object has been, and otherwise with `:no_such_slot` if a number is
// negative or a run goes past its object's end.
pub fn Heap.copy_slots(edit self, source: Ref, from: Int, target: Ref, to: Int, count: Int)
    fails Problem {
  // It starts no cycle and charges nobody.
  claim identical(self, Heap { ..old self, objects: @objects, pace: @pace })
  claim @pace.differs_only_in_writes(old @pace)
  claim @size() == (old self).size()
  claim if succeeds and count > 0 { @is_written() } else { @has_no_new_write(old self) }

  @objects.copy_slots(source, from, target, to, count)
  if count > 0 { @pace.note_write() }
}

// Returns false once the object has been freed.
pub inline fn Heap.has(self, object: Ref) -> Bool {
  claim never panics

  @objects.has(object)
}

pub inline fn Heap.slot_count(self, object: Ref) -> Count fails Problem {
  claim never panics

  @objects.slot_count(object)
}

// Spends spare time on one slice, which earns credit for tasks that allocate during this cycle.
// It starts a cycle if one is nearly due, or if the heap is over its goal and a write may have left
// garbage. Returns the work that it did, which is 0 only if there's nothing to do.
pub fn Heap.idle(edit self) -> ignorable Size {
  claim if (old self).is_marking() { Space.mark called }
  claim if (old self).size() > @goal_or_limit() and (old self).is_written() { Space.mark called }

  // Credit is only earned by work that was just done, and that work pays no debt as well.
  claim before Ledger.earn(_, earned) { is_last_slice(earned) }
  claim Ledger.earn.calls.size == Space.mark.calls.size and Ledger.repay never called
  claim if Space.mark called { is_last_slice(result) } else { result == 0 }

  @pace.note_spare_time()
  if @pace.is_due_in_spare_time(@size()) { @start_cycle() }

  if @is_marking() { @run_slice(@slice_budget, :spare_time) } else { 0 }
}

// The work that the task still owes in this cycle.
pub fn Heap.debt(self, task: Task) -> Int {
  if @cycle is some(cycle) { cycle.books.debt(task) } else { 0 }
}

// Pays toward the task's debt, first from credit and then with at most one slice. Returns the work
// that the task did.
pub fn Heap.pay(edit self, task: Task) -> ignorable Size {
  // The task marks just if the credit doesn't cover its debt, and then for as much of the rest as
  // one slice may do.
  spec uncovered = (old self).debt(task) - (old self).credit()
  claim (Space.mark called) == (uncovered > 0)
  claim before Space.mark(_, budget) { budget == min(uncovered, old @slice_budget) }

  // The slice's work is booked once, in full, and to this task.
  claim Ledger.repay.calls.size == Space.mark.calls.size
  claim before Ledger.repay(_, payer, work) { payer == task and is_last_slice(work) }
  claim if Space.mark called { is_last_slice(result) } else { result == 0 }

  // So a loop that pays until nothing is owed comes to an end.
  claim if (old self).debt(task) > 0 { @debt(task) < (old self).debt(task) }

  edit cycle = @cycle else return 0
  owed = cycle.books.spend_credit(task)
  if owed == 0 { return 0 }

  @run_slice(min(owed, @slice_budget), :paying(task))
}

// Starts a cycle without waiting for the pacer, unless one is under way. It does no marking.
pub fn Heap.start_cycle(edit self) {
  if @is_marking() { return }

  @cycle = Cycle {
    goal: @pace.goal,
    start_bytes: @size(),
    prices: @pace.prices(@objects.used),
    books: Ledger.new(),
  }

  @pace.note_cycle_start()
  @objects.start_marking()
}

pub fn Heap.is_marking(self) -> Bool { @cycle is not none }

// Returns the reports of the cycles that have ended since the last call, oldest first.
pub fn Heap.take_reports(edit self) -> List<Report> { replace(edit @reports, []) }

// The bytes of all the objects that haven't been freed.
pub fn Heap.size(self) -> Int { @objects.used.bytes }

pub fn Heap.goal(self) -> Size { @soft_goal }

// A cycle that's under way takes the goal at once if it's lower than its own. This does no marking.
pub fn Heap.set_goal(edit self, goal: Size) { @set_bounds(goal, @hard_limit) }

// The size that the heap never exceeds, or none if it has no limit.
pub fn Heap.limit(self) -> Size? { @hard_limit }

// Sets a limit that binds at once, or removes it. A limit that's below the goal serves as the goal
// too. Fails with `:limit_too_low` if the heap is already larger.
pub fn Heap.set_limit(edit self, limit: Size?) fails Problem {
  claim fails == (limit is some(bytes) and bytes < (old self).size())
  claim if succeeds { @limit() == limit } else { identical(self, old self) }

  if limit is some(bytes) and bytes < @size() { fail :limit_too_low }
  @set_bounds(@soft_goal, limit)
}

// A wait lasts until the task gets its object or `:out_of_memory`, or gives up.
pub fn Heap.is_waiting(self, task: Task) -> Bool { @waiting.wait_of(task) is not none }

// Ends the task's wait, if it has one. It does no marking.
pub fn Heap.give_up(edit self, task: Task) {
  claim not @is_waiting(task) and @waiting.only_moved(task, old @waiting)

  @waiting.leave(task)
}

// The bytes that a task `allocated` during a cycle, and the work that it was `charged` for them.
// That came `from_credit`, or the task `worked` it off, or it's still `debt`. Work that it did
// `while_waiting` for room is part of both `charged` and `worked`.
pub type Account = ledger.Account

// What one cycle did.
pub data Report {
  // The first cycle is number 1.
  number: Int,
  // The lowest goal that it had.
  goal: Int,
  start_bytes: Int,
  // The largest that the heap has been since the previous cycle ended.
  peak_bytes: Int,
  survived_bytes: Int,
  work: Int,
  // The part of the work that was done in spare time, which is the credit that was earned.
  spare_work: Int,
  unspent_credit: Int,
  // For each size of slice, in units of work, how many there were.
  slice_sizes: Map<Int, Int>,
  // Every task that allocated or marked during the cycle. Any debt that's left has been forgiven.
  accounts: Map<Task, Account>,
}

pub fn Report.largest_slice(self) -> Int { @slice_sizes.keys().max() else 0 }
pub fn Report.slice_count(self) -> Int { @slice_sizes.values().sum() }
