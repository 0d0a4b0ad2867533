// A plain heap, which gives the answers that the real one has to. It numbers objects in order of
// allocation, never reuses one, and marks them a unit at a time, first come first served. Only the
// pacer is shared with the package. It's never told of a write, so that the rules about those are
// checked against this heap's own.

import ../collector/pacer { Outcome, Pacer, Prices }
import ../collector/store { Totals }

pub data Object { slots: List<Int?>, payload: Int, is_freed: Bool = false }

fn Object.bytes(self) -> Int { 16 + 8 * @slots.size + @payload }

// `cost` is in 65,536ths of a unit.
pub data PlainAccount {
  allocated: Int = 0,
  cost: Int = 0,
  from_credit: Int = 0,
  worked: Int = 0,
  while_waiting: Int = 0,
}

pub fn PlainAccount.charged(self) -> Int { @cost.ceil_div(65_536) + @while_waiting }
pub fn PlainAccount.debt(self) -> Int { @charged() - @from_credit - @worked }

pub data PlainCycle {
  goal: Int,
  start_bytes: Int,
  // Objects with lower numbers were allocated before it started.
  first_new_object: Int,
  prices: Prices,
  peak_bytes: Int = 0,
  survived_bytes: Int = 0,
  allocated: Int = 0,
  work: Int = 0,
  spare_work: Int = 0,
  credit: Int = 0,
  slice_sizes: Map<Int, Int> = Map(),
  accounts: Map<Int, PlainAccount> = Map(),
}

pub type Answer = granted(Int) | wait | out_of_memory
pub type CopyAnswer = copied | freed | no_such_slot

// `cycles` has the numbers of those that have started during the wait.
data PlainWait { task: Int, bytes: Int, cycles: List<Int> = [] }

type Worker = spare_time | paying(Int) | waiting(Int)

pub type PlainHeap {
  pub readonly objects: List<Object> = [],
  pub readonly used: Totals = Totals {},
  pub readonly cycle: PlainCycle? = none,
  pub finished: List<PlainCycle> = [],
  pub readonly goal: Size,
  pub readonly limit: Size? = none,
  // The oldest is first.
  waits: List<PlainWait> = [],
  // The bytes that each finished cycle found. A cycle's number is its position here.
  found: List<Int> = [],
  // How many slots have been written in all, and how many had been as each cycle started.
  writes: Int = 0,
  writes_at_start: List<Int> = [],
  slice_budget: Int,
  pace: Pacer,
  marked: Set<Int> = Set(),
  queue: Deque<Int> = Deque(),
  next_slot: Int = 0,
}

pub fn PlainHeap.new(goal: Size, root_slots: Size, slice_budget: Size) -> PlainHeap {
  var heap = PlainHeap { goal, slice_budget, pace: Pacer.new(goal) }
  heap.add_object(root_slots, 0)
  heap
}

fn PlainHeap.add_object(edit self, slots: Size, payload: Size) {
  @marked.add(@objects.size)
  @objects.push(Object { slots: List<Int?>.filled(slots, none), payload })
  @used.bytes += 16 + 8 * slots + payload
  @used.work += 1 + slots
}

pub fn PlainHeap.allocate(edit self, task: Int, slots: Size, payload: Size) -> Answer {
  bytes = 16 + 8 * slots + payload
  @waits.retain(wait => wait.task != task or wait.bytes == bytes)
  if @fits(task, bytes) {
    @charge(task, bytes)
    return @grant(task, slots, payload)
  }

  if @is_hopeless(task, bytes) { return @refuse(task) }

  if not @is_waiting(task) { @waits.push(PlainWait { task, bytes }) }
  @start_cycle()
  _ = @run_slice(@slice_budget, :waiting(task))
  if @fits(task, bytes) { return @grant(task, slots, payload) }
  if @is_hopeless(task, bytes) { @refuse(task) } else { :wait }
}

fn PlainHeap.is_over_limit(self, bytes: Int) -> Bool { @limit is some(limit) and bytes > limit }

fn PlainHeap.kept_for_another(self, task: Int) -> Int {
  longest = @waits.first() else return 0
  if longest.task == task { return 0 }
  if not @is_over_limit(@used.bytes + longest.bytes) { return longest.bytes }

  latest = @found.size - 1
  if longest.cycles.has(latest) and not @is_over_limit(@found[latest] + longest.bytes) {
    longest.bytes
  } else {
    0
  }
}

fn PlainHeap.fits(self, task: Int, bytes: Int) -> Bool {
  not @is_over_limit(@used.bytes + @kept_for_another(task) + bytes)
}

fn PlainHeap.is_hopeless(self, task: Int, bytes: Int) -> Bool {
  if @is_over_limit(16 + 8 * @objects[0].slots.size + bytes) { return true }
  latest = @found.size - 1
  wait = @waits.first_where(one => one.task == task) else return false
  if not wait.cycles.has(latest) { return false }
  if wait.cycles[0] == latest and @writes > @writes_at_start[latest] { return false }
  @is_over_limit(@found[latest] + @kept_for_another(task) + bytes)
}

fn PlainHeap.charge(edit self, task: Int, bytes: Size) {
  if @used.bytes + bytes > @pace.trigger() { @start_cycle() }
  if edit @cycle is some(cycle) {
    edit account = cycle.accounts.get_or_insert(task, PlainAccount {})
    account.allocated += bytes
    account.cost += cycle.prices.cost(cycle.allocated, bytes)
    cycle.allocated += bytes
    _ = @pay(task)
  }
}

fn PlainHeap.grant(edit self, task: Int, slots: Size, payload: Size) -> Answer {
  @give_up(task)
  @pace.note_allocation(16 + 8 * slots + payload)
  @add_object(slots, payload)
  :granted(@objects.size - 1)
}

fn PlainHeap.refuse(edit self, task: Int) -> Answer {
  @give_up(task)
  :out_of_memory
}

pub fn PlainHeap.is_waiting(self, task: Int) -> Bool { @waits.any(wait => wait.task == task) }

pub fn PlainHeap.give_up(edit self, task: Int) { @waits.retain(wait => wait.task != task) }

pub fn PlainHeap.set(edit self, object: Int, slot: Int, value: Int?) {
  overwritten = replace(edit @objects[object].slots[slot], value)
  @writes += 1
  if @cycle is none { return }
  @shade(overwritten)
  @shade(value)
}

pub fn PlainHeap.copy_slots(
  edit self,
  source: Int,
  from: Int,
  target: Int,
  to: Int,
  count: Int,
) -> CopyAnswer {
  if @objects[source].is_freed or @objects[target].is_freed { return :freed }
  if from < 0 or to < 0 or count < 0 { return :no_such_slot }
  if i128(from) + count > @objects[source].slots.size { return :no_such_slot }
  if i128(to) + count > @objects[target].slots.size { return :no_such_slot }

  run = copy @objects[source].slots[from..from + count]
  for offset, value in run { @set(target, to + offset, value) }
  :copied
}

pub fn PlainHeap.start_cycle(edit self) {
  if @cycle is not none { return }
  @cycle = PlainCycle {
    goal: @pace.goal,
    start_bytes: @used.bytes,
    first_new_object: @objects.size,
    prices: @pace.prices(@used),
  }

  @pace.note_cycle_start()
  @writes_at_start.push(@writes)
  for edit wait in @waits { wait.cycles.push(@found.size) }
  @marked = Set()
  @shade(0)
}

pub fn PlainHeap.set_goal(edit self, goal: Size) {
  @goal = goal
  @pace.set_goal(if @limit is some(limit) and limit < goal { limit } else { goal })
  if edit @cycle is some(cycle) and @pace.goal < cycle.goal {
    cycle.goal = @pace.goal
    cycle.prices = cycle.prices.raised_to(@pace.prices(@used), cycle.allocated)
  }
}

// Returns false if the limit is refused.
pub fn PlainHeap.set_limit(edit self, limit: Size?) -> Bool {
  if limit is some(bytes) and bytes < @used.bytes { return false }
  @limit = limit
  @set_goal(@goal)
  true
}

pub fn PlainHeap.idle(edit self) -> Int {
  @pace.note_spare_time()
  if @pace.is_due_in_spare_time(@used.bytes) { @start_cycle() }
  if @used.bytes > @goal and @writes > (@writes_at_start.last() else 0) { @start_cycle() }
  if @cycle is none { 0 } else { @run_slice(@slice_budget, :spare_time) }
}

pub fn PlainHeap.debt(self, task: Int) -> Int {
  if @cycle is some(cycle) and cycle.accounts.get(task) is some(account) {
    account.debt()
  } else {
    0
  }
}

pub fn PlainHeap.pay(edit self, task: Int) -> Int {
  edit cycle = @cycle else return 0
  edit account = cycle.accounts.get(task) else return 0
  spent = min(account.debt(), cycle.credit)
  cycle.credit -= spent
  account.from_credit += spent
  owed = account.debt()
  if owed == 0 { 0 } else { @run_slice(min(owed, @slice_budget), :paying(task)) }
}

fn PlainHeap.shade(edit self, target: Int?) {
  if target is some(object) and not @marked.has(object) {
    @marked.add(object)
    @queue.push_back(object)
  }
}

fn PlainHeap.run_slice(edit self, budget: Int, worker: Worker) -> Int {
  var work = 0
  while work < budget and not @queue.is_empty() {
    work += 1
    if @objects[@queue[0]].slots.get(@next_slot) is some(target) {
      @shade(target)
      @next_slot += 1
    } else {
      @queue.pop_front()
      @next_slot = 0
    }
  }

  edit cycle = @cycle else panic("only a cycle runs slices")
  cycle.work += work
  cycle.slice_sizes.increment(work)
  match worker {
    :spare_time => {
      cycle.spare_work += work
      cycle.credit += work
    }
    :paying(task) => cycle.accounts[task].worked += work
    :waiting(task) => {
      edit account = cycle.accounts.get_or_insert(task, PlainAccount {})
      account.worked += work
      account.while_waiting += work
    }
  }

  if @queue.is_empty() { @sweep() }
  work
}

fn PlainHeap.sweep(edit self) {
  cycle = @cycle.take() else panic("only a cycle sweeps")
  peak_bytes = @used.bytes
  for number, edit object in @objects {
    if object.is_freed or @marked.has(number) { continue }
    object.is_freed = true
    @used.bytes -= object.bytes()
    @used.work -= 1 + object.slots.size
  }

  @pace.learn(Outcome {
    work: cycle.work,
    spare_work: cycle.spare_work,
    allocated: cycle.allocated,
    survived: @used.bytes,
  })

  old_objects = @objects[..cycle.first_new_object]
  @found.push(old_objects.sum(object => if object.is_freed { 0 } else { object.bytes() }))
  @finished.push(PlainCycle { ..cycle, peak_bytes, survived_bytes: @used.bytes })
}
