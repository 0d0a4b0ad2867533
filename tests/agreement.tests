// Makes the same calls on the real heap and the plain one, and compares every answer.

import marker { Heap, Ref, Report, Task }
import random
import ./plain { Answer, PlainCycle, PlainHeap }

// `refs` has the real heap's reference for each of the plain one's objects.
type Pair { heap: Heap, model: PlainHeap, refs: List<Ref> }

fn Pair.new(goal: Size, root_slots: Size, budget: Size) -> Pair {
  heap = Heap.new(goal, root_slots, budget)
  Pair { refs: [heap.roots()], heap, model: PlainHeap.new(goal, root_slots, budget) }
}

fn Pair.ask(edit self, task: Int, slots: Size, payload: Size) -> Answer {
  answer = @model.allocate(task, slots, payload)
  match answer {
    :granted(_) => @refs.push(@heap.allocate(Task(task), slots, payload))
    :wait => expect @heap.allocate(Task(task), slots, payload) fails :wait
    :out_of_memory => expect @heap.allocate(Task(task), slots, payload) fails :out_of_memory
  }

  expect @heap.debt(Task(task)) == @model.debt(task)
  @compare()
  answer
}

fn Pair.allocate(edit self, task: Int, slots: Size, payload: Size) -> Int {
  :granted(object) = @ask(task, slots, payload) else panic("with no limit, every object fits")
  object
}

fn Pair.give_up(edit self, task: Int) {
  @heap.give_up(Task(task))
  @model.give_up(task)
}

fn Pair.start_cycle(edit self) {
  @heap.start_cycle()
  @model.start_cycle()
}

fn Pair.set_goal(edit self, goal: Size) {
  @heap.set_goal(goal)
  @model.set_goal(goal)
}

fn Pair.set_limit(edit self, limit: Size?) {
  if @model.set_limit(limit) {
    @heap.set_limit(limit)
  } else {
    expect @heap.set_limit(limit) fails :limit_too_low
  }

  expect @heap.limit() == @model.limit and @heap.goal() == @model.goal
}

fn Pair.is_freed(self, object: Int?) -> Bool {
  object is some(number) and @model.objects[number].is_freed
}

fn Pair.set(edit self, object: Int, slot: Int, value: Int?) {
  (holder, stored) = (@refs[object], value.map(number => @refs[number]))

  // A negative slot is refused before the object is looked at.
  if slot >= 0 and @is_freed(object) {
    expect @heap.set(holder, slot, stored) fails :freed
  } else if not 0 <= slot < @model.objects[object].slots.size {
    expect @heap.set(holder, slot, stored) fails :no_such_slot
  } else if @is_freed(value) {
    expect @heap.set(holder, slot, stored) fails :freed
  } else {
    @heap.set(holder, slot, stored)
    @model.set(object, slot, value)
  }
}

fn Pair.copy_slots(edit self, source: Int, from: Int, target: Int, to: Int, count: Int) {
  (giver, taker) = (@refs[source], @refs[target])
  match @model.copy_slots(source, from, target, to, count) {
    :copied => @heap.copy_slots(giver, from, taker, to, count)
    :freed => expect @heap.copy_slots(giver, from, taker, to, count) fails :freed
    :no_such_slot => expect @heap.copy_slots(giver, from, taker, to, count) fails :no_such_slot
  }

  @compare_object(source)
  @compare_object(target)
  @compare()
}

fn Pair.pay(edit self, task: Int) {
  expect @heap.pay(Task(task)) == @model.pay(task)
  expect @heap.debt(Task(task)) == @model.debt(task)
  @compare()
}

fn Pair.idle(edit self) {
  expect @heap.idle() == @model.idle()
  @compare()
}

fn Pair.compare(edit self) {
  expect @heap.size() == @model.used.bytes and @heap.is_marking() == (@model.cycle is not none)
  (reports, cycles) = (@heap.take_reports(), @model.finished.take())
  expect reports.size == cycles.size
  for at, report in reports { expect_same_report(report, cycles[at]) }
}

fn expect_same_report(report: Report, cycle: PlainCycle) {
  expect (report.goal, report.start_bytes) == (cycle.goal, cycle.start_bytes)
  expect (report.peak_bytes, report.survived_bytes) == (cycle.peak_bytes, cycle.survived_bytes)
  expect (report.work, report.spare_work) == (cycle.work, cycle.spare_work)
  expect report.unspent_credit == cycle.credit

  // A caller can see the order of the entries too.
  expect report.slice_sizes.entry_list() == cycle.slice_sizes.entry_list()
  expect report.accounts.keys().map(task => Int(task)) == cycle.accounts.keys()
  for task, account in report.accounts {
    expected = cycle.accounts[Int(task)]
    expect (account.allocated, account.charged) == (expected.allocated, expected.charged())
    expect (account.from_credit, account.worked) == (expected.from_credit, expected.worked)
    expect (account.debt, account.while_waiting) == (expected.debt(), expected.while_waiting)
  }
}

fn Pair.compare_objects(self) {
  expect Set.of(@refs).size == @refs.size
  for number in 0..@model.objects.size { @compare_object(number) }
}

fn Pair.compare_object(self, number: Int) {
  (ref, object) = (@refs[number], @model.objects[number])
  expect @heap.has(ref) == not object.is_freed
  if object.is_freed {
    expect @heap.get(ref, 0) fails :freed
    expect @heap.get(ref, -1) fails :no_such_slot
    expect @heap.slot_count(ref) fails :freed
    return
  }

  expect @heap.slot_count(ref) == object.slots.size
  expect @heap.get(ref, object.slots.size) fails :no_such_slot
  for slot, target in object.slots { expect @heap.get(ref, slot) == target.map(at => @refs[at]) }
}

// Takes up to `steps` random steps from an object, and returns where they end.
fn Pair.walk(self, edit rng: random.Rng, from: Int, steps: Int) -> Int {
  var object = from
  for _ in 0..steps {
    if rng.choice(@model.objects[object].slots) is some(some(target)) { object = target }
  }

  object
}

// Returns an object that's reachable, or recent, or of any age and probably freed.
fn Pair.any_object(self, edit rng: random.Rng) -> Int {
  match rng.below(8) {
    0 => rng.below(@refs.size)
    1 | 2 => max(@refs.size - 1 - rng.below(20), 0)
    else => @walk(edit rng, 0, rng.below(5))
  }
}

fn Pair.store_anywhere(edit self, edit rng: random.Rng, value: Int?) {
  object = @any_object(edit rng)
  @set(object, rng.between(-1, @model.objects[object].slots.size), value)
}

fn Pair.copy_anywhere(edit self, edit rng: random.Rng) {
  source = @any_object(edit rng)
  target = if rng.chance(0.3) { source } else { @any_object(edit rng) }
  @copy_any_run(edit rng, source, target)
}

// Most runs are within their objects, and the rest are just outside.
fn Pair.copy_any_run(edit self, edit rng: random.Rng, source: Int, target: Int) {
  (source_slots, target_slots) =
    (@model.objects[source].slots.size, @model.objects[target].slots.size)
  stray = Int(rng.chance(0.2))
  count = rng.between(-stray, min(source_slots, target_slots))
  from = rng.between(-stray, source_slots - count + stray)
  @copy_slots(source, from, target, rng.between(-stray, target_slots - count + stray), count)
}

test "any calls get the plain heap's answers" (seed: u32) {
  var rng = random.new(seed)
  var pair =
    Pair.new(rng.below(50_000), rng.below(1 << rng.below(10)), 1 + rng.below(1 << rng.below(11)))
  payload_bits = if rng.chance(0.2) { 32 } else { 12 }
  for _ in 0..600 {
    task = rng.choice([0, 1, 2, 64, 1000, -1, Int.min_value(), Int.max_value()])
      else panic("there are tasks")
    match rng.below(18) {
      0..=5 => {
        slots = if rng.chance(0.03) { rng.below(400) } else { rng.below(9) }

        // These lie on both sides of each power of two.
        payload = min((1 << rng.between(0, payload_bits)) - rng.below(2), 0xffff_ffff)
        pair.store_anywhere(edit rng, pair.allocate(task, slots, payload))
      }
      6 => pair.idle()
      7 => pair.pay(task)
      8 => if rng.chance(0.2) {
        pair.start_cycle()
      } else if rng.chance(0.1) {
        pair.set_goal(rng.below(50_000))
      }
      9 => pair.store_anywhere(edit rng, none)
      10 | 11 => pair.copy_anywhere(edit rng)
      else => pair.store_anywhere(edit rng, pair.any_object(edit rng))
    }
  }

  pair.compare_objects()
}

test "tasks that take turns under a tight limit get the plain heap's answers" (seed: u32) {
  var rng = random.new(seed)
  var pair = Pair.new(rng.below(4000), rng.between(1, 8), 1 + rng.below(1 << rng.below(7)))
  pair.set_limit(rng.between(100, 2000))

  // Sizes are multiples of 8, so that an object often fits exactly.
  var requests = List.filled(5, (0, 0))
  for _ in 0..1000 {
    task = rng.below(requests.size)
    match rng.below(21) {
      0..=11 => {
        if not pair.model.is_waiting(task) or rng.chance(0.05) {
          requests[task] = (rng.below(9), 8 * rng.below(1 << rng.below(8)))
        }

        if pair.ask(task, requests[task].0, requests[task].1) is :granted(object) {
          pair.store_anywhere(edit rng, object)
        }
      }
      12 => pair.idle()
      13 => pair.pay(task)
      14 => if rng.chance(0.3) { pair.give_up(task) }
      15 => if rng.chance(0.5) {
        pair.set_limit(if rng.chance(0.1) { none } else { 8 * rng.below(300) })
      } else if rng.chance(0.5) {
        pair.start_cycle()
      } else {
        pair.set_goal(rng.below(4000))
      }
      16 | 17 => pair.store_anywhere(edit rng, none)
      18 => pair.copy_anywhere(edit rng)
      else => pair.store_anywhere(edit rng, pair.any_object(edit rng))
    }

    if pair.heap.limit() is some(limit) { expect pair.heap.size() <= limit }
    for other in 0..requests.size {
      expect pair.heap.is_waiting(Task(other)) == pair.model.is_waiting(other)
    }
  }

  pair.compare_objects()
}

test "long runs that are copied in the middle of cycles get the plain heap's answers" (seed: u32) {
  var rng = random.new(seed), pair = Pair.new(goal: 1 << 40, root_slots: 3, 1 + rng.below(300))
  var lists = List<Int>()
  for _ in 0..20 {
    // Each slot has an object of its own, so one that marking missed would be freed.
    list = pair.allocate(0, rng.below(400), 0)
    pair.set(0, rng.below(3), list)
    for slot in 0..pair.model.objects[list].slots.size {
      pair.set(list, slot, pair.allocate(0, 0, 0))
    }

    // A list that has been replaced can still be used, until it's freed.
    lists.push(list)
    pair.start_cycle()
    for _ in 0..6 {
      pair.idle()
      source = rng.choice(lists.last_items(5)) else panic("there's a list")
      target = rng.choice(lists.last_items(5)) else panic("there's a list")
      pair.copy_any_run(edit rng, source, target)
    }
  }

  pair.compare_objects()
}

test "an interactive program's frames get the plain heap's answers" {
  array_slots = 10_000
  var rng = random.new(1), pair = Pair.new(goal: 4_000_000, root_slots: 2, budget: 1000)
  array = pair.allocate(0, array_slots, 0)
  pair.set(0, 0, array)
  for frame in 1..=300 {
    for _ in 0..400 {
      task = if rng.chance(0.75) { rng.below(4) } else { rng.between(4, 63) }
      slots = if rng.chance(0.02) { rng.between(8, 100) } else { rng.between(0, 6) }
      object = pair.allocate(task, slots, rng.between(0, 64))
      pair.set(array, rng.below(array_slots), object)
      pair.set(pair.walk(edit rng, array, 2), rng.below(6), pair.walk(edit rng, array, 1))
    }

    if frame % 100 == 0 { pair.set(0, 1, pair.allocate(0, 0, 1_000_000)) }
    for task in 0..64 {
      while pair.model.debt(task) > 0 { pair.pay(task) }
    }

    for _ in 0..rng.below(4) { pair.idle() }
  }

  expect pair.heap.finished_cycles >= 4
  pair.compare_objects()
}
