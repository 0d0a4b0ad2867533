// The rules that span many calls. Each is a function that makes any calls at all on a real heap,
// and whose claims only use what a caller can see. Nothing runs them, and users can't import them.

import ./collector/line
import ./collector/space
import ./marker { Count, Heap, Ref, Task }

// Every call that can change a heap.
pub type Call =
  | allocate(Task, Count, Count)
  | set(Ref, Int, Ref?)
  | copy_slots(Ref, Int, Ref, Int, Int)
  | pay(Task)
  | idle
  | start_cycle
  | set_goal(Size)
  | set_limit(Size?)
  | give_up(Task)
  | take_reports

inline fn make(edit heap: Heap, call: Call) {
  match call {
    :allocate(task, slots, payload) => _ = heap.allocate(task, slots, payload) catch _ { return }
    :set(object, slot, value) => heap.set(object, slot, value) catch _ { return }
    :copy_slots(source, from, target, to, count) => {
      heap.copy_slots(source, from, target, to, count) catch _ { return }
    }
    :pay(task) => heap.pay(task)
    :idle => heap.idle()
    :start_cycle => heap.start_cycle()
    :set_goal(goal) => heap.set_goal(goal)
    :set_limit(limit) => heap.set_limit(limit) catch _ { return }
    :give_up(task) => heap.give_up(task)
    :take_reports => _ = heap.take_reports()
  }
}

spec fn points_to(heap: Heap, holder: Ref, target: Ref) -> Bool {
  any slot: Int {
    heap.get(holder, slot) returns some(found) and found == target
  }
}

spec fn leads_from_roots(heap: Heap, path: [Ref]) -> Bool {
  every at, object in path {
    if at == 0 { object == heap.roots() } else { points_to(heap, path[at - 1], object) }
  }
}

// The first call may start a cycle, and then the calls go on until that ends.
pub fn reachable_objects_survive(edit heap: Heap, _path: List<Ref>, calls: [Call]) {
  claim if leads_from_roots(old heap, _path) {
    every object in _path { heap.has(object) }
  }

  for call in calls {
    invariant if leads_from_roots(old heap, _path) { heap.objects.protects(_path) }

    make(edit heap, call)
    if not heap.is_marking() { return }
  }
}

// The object needn't be stored anywhere.
pub fn new_object_survives(
  edit heap: Heap,
  task: Task,
  slots: Count,
  payload: Count,
  calls: [Call],
) -> Ref {
  claim if succeeds { heap.has(result) }

  object = heap.allocate(task, slots, payload)
  for call in calls {
    invariant heap.has(object) and if heap.is_marking() { heap.objects.protects([object]) }

    if not heap.is_marking() { break }
    make(edit heap, call)
  }

  object
}

// An allocation is only refused at the heap's limits, and gives a new object with empty slots.
pub fn allocation_is_granted(edit heap: Heap, task: Task, slots: Count, payload: Count) -> Ref {
  spec bytes = 16 + 8 * slots + payload
  spec is_too_large = (old heap).size() + bytes > 1 << 56
  spec gives_up = (old heap).waiting.wait_of(task) is some(wait) and wait.bytes != bytes

  claim if is_too_large { fails :full and (gives_up or identical(heap, old heap)) }
  claim if fails :full { is_too_large or heap.objects.has_no_free_cell() }
  claim if fails and not fails :full {
    (fails :wait or fails :out_of_memory)
      and heap.limit() is not none
      and (gives_up or not (old heap).has_room(task, bytes))
  }

  claim if succeeds {
    heap.slot_count(result) == slots and not (old heap).has(result)
  }

  claim if succeeds {
    every slot in 0..slots { heap.get(result, slot) returns none }
  }

  proof space.size_is_not_negative(heap.objects)
  heap.allocate(task, slots, payload)
}

// Between cycles, no allocation takes the heap past 15/16 of the goal without starting one.
pub fn cycle_starts_in_time(edit heap: Heap, task: Task, slots: Count, payload: Count) {
  claim if succeeds and not heap.is_marking() and heap.finished_cycles == old heap.finished_cycles {
    heap.size() <= heap.goal_or_limit() - heap.goal_or_limit() / 16
  }

  _ = heap.allocate(task, slots, payload)
}

// Once the heap has refused an object, it always will, whatever comes to use its memory.
pub fn freed_object_stays_freed(edit heap: Heap, object: Ref, calls: [Call]) -> Bool {
  claim if (old heap).has(object) { result }

  var was_refused = false
  for call in calls {
    invariant if (old heap).has(object) {
      if was_refused { heap.objects.has_freed(object) } else { heap.has(object) }
    }

    make(edit heap, call)
    if was_refused and heap.has(object) { return false }
    was_refused = not heap.has(object)
  }

  true
}

// They're alive, but the roots aren't among them, and no other object points to one.
spec fn is_garbage(heap: Heap, objects: [Ref]) -> Bool {
  every object in objects {
    heap.has(object) and object != heap.roots() and every holder: Ref {
      if points_to(heap, holder, object) { objects.has(holder) }
    }
  }
}

spec fn leaves_alone(call: Call, objects: [Ref]) -> Bool {
  match call {
    :set(holder, _, value) => every object in objects { object != holder and value != object }
    :copy_slots(source, _, target, _, _) => every object in objects {
      object != source and object != target
    }
    else => true
  }
}

// Garbage is freed by the first cycle that starts after it became unreachable, if it's left alone.
pub fn garbage_is_freed(edit heap: Heap, _garbage: List<Ref>, calls: [Call]) {
  spec is_doomed = not (old heap).is_marking()
    and is_garbage(old heap, _garbage)
    and every call in calls { leaves_alone(call, _garbage) }

  claim if is_doomed and heap.finished_cycles > old heap.finished_cycles {
    every object in _garbage { not heap.has(object) }
  }

  prove if is_doomed { heap.objects.has_cut_off(_garbage) } by {
    space.unreferenced_is_cut_off(heap.objects, _garbage)
  }

  for call in calls {
    invariant if is_doomed { heap.objects.has_cut_off(_garbage) }

    cycles = heap.finished_cycles
    make(edit heap, call)

    // The call that ends the cycle is the one that frees it.
    prove if is_doomed and heap.finished_cycles != cycles {
      every object in _garbage { heap.objects.has_freed(object) }
    }

    if heap.finished_cycles != cycles { return }
  }
}

// A cycle that starts within 15/16 of the goal keeps to it whenever no task is in debt.
pub fn cycle_keeps_to_goal(edit heap: Heap, calls: [Call]) {
  spec goal = (old heap).goal_or_limit()
  spec starts_with_room = not (old heap).is_marking()
    and (old heap).size() <= goal - goal / 16
    and (old heap).size() < goal

  claim if starts_with_room and heap.is_marking() and (every task: Task { heap.debt(task) == 0 }) {
    heap.size() <= goal
  } by {
    marker.paid_up_heap_is_within_ceiling(heap)
  }

  for made, call in calls {
    invariant if made == 0 {
      identical(heap, old heap)
    } else {
      if starts_with_room { heap.is_marking() and heap.ceiling() <= goal }
    }

    make(edit heap, call)
    if not heap.is_marking() { return }
  }
}

// The first call may start a cycle or lower its goal. From then on, whenever no task is in debt,
// the heap is within that goal, or else has grown by a sixteenth at most, whatever the goal does
// next.
pub fn cycle_keeps_to_each_goal(edit heap: Heap, first: Call, calls: [Call]) -> Size {
  spec size = (old heap).size()
  spec is_new = if (old heap).cycle_goal() is some(earlier) { result < earlier }

  claim if is_new and heap.is_marking() and (every task: Task { heap.debt(task) == 0 }) {
    heap.size() <= max(result, size + max(size / 16, 1))
  } by {
    marker.paid_up_heap_is_within_ceiling(heap)
  }

  make(edit heap, first)
  goal = min(heap.goal(), heap.limit() else heap.goal())
  for call in calls {
    invariant if heap.is_marking()
        and (if (old heap).cycle_goal() is some(earlier) { goal < earlier }) {
      heap.ceiling() <= max(goal, size + max(size / 16, 1))
    }

    if not heap.is_marking() { break }
    make(edit heap, call)
  }

  goal
}

// A task that keeps asking, while nothing else happens, is never told to wait once two cycles have
// ended. Each time that it is, it has run a slice with the whole budget.
pub fn waiting_comes_to_an_end(edit heap: Heap, task: Task, slots: Count, payload: Count) -> Ref {
  spec cycles = old heap.finished_cycles

  claim heap.finished_cycles <= cycles + 2

  loop {
    // This is the rule itself, since the loop only goes round after a `:wait`.
    invariant cycles <= heap.finished_cycles <= cycles + 1
    invariant if heap.finished_cycles > cycles {
      heap.waiting.wait_of(task) is some(wait)
        and wait.bytes == 16 + 8 * slots + payload
        and wait.first_cycle <= cycles + 2
        and heap.grown_by() == 0
        and heap.pace.first_cycle_after_write <= cycles + 2
    }

    return heap.allocate(task, slots, payload) catch :wait { continue }
  }
}

spec fn spares(call: Call, waiter: Task) -> Bool {
  match call {
    :allocate(task, _, _) | :give_up(task) => task != waiter
    :set_limit(_) => false
    else => true
  }
}

// Whatever others do, the task that has waited longest is never told to wait once four cycles have
// ended, if it asks at some time between each end and the next. It asks on the turns that have no
// call. Returns how many cycles had ended when it was last told to wait.
pub fn longest_wait_comes_to_an_end(
  edit heap: Heap,
  task: Task,
  slots: Count,
  payload: Count,
  turns: [Call?],
) -> Int {
  spec bytes = 16 + 8 * slots + payload
  spec cycles = old heap.finished_cycles
  spec is_longest = (old heap).waiting.is_led_by(task, bytes) and every turn in turns {
    if turn is some(call) { spares(call, task) }
  }

  claim if is_longest { result < cycles + 4 }

  var told_at = heap.finished_cycles
  for turn in turns {
    invariant if is_longest {
      heap.waiting.is_led_by(task, bytes)
        and heap.waiting.wait_of(task) is some(wait)
        and wait.first_cycle <= cycles + 2
        and told_at <= cycles + 3
        and told_at <= heap.finished_cycles <= told_at + 1
    }

    // The third cycle can judge the wait. If that doesn't settle it, the fourth has nothing new.
    invariant if is_longest and heap.finished_cycles >= cycles + 3 {
      if not heap.is_blocked_by_newer_objects(task, bytes) {
        told_at < heap.finished_cycles
      } else {
        heap.finished_cycles == cycles + 3 and heap.holds_others_up(task, bytes)
      }
    }

    if turn is some(call) {
      make(edit heap, call)
      if heap.finished_cycles > told_at + 1 { break }
    } else {
      _ = heap.allocate(task, slots, payload) catch problem {
        if problem is not :wait { break }
        told_at = heap.finished_cycles
        continue
      }

      break
    }
  }

  told_at
}

// Once room is kept for a task, nothing that others do can take it, short of changing the limit.
pub fn kept_room_is_not_taken(
  edit heap: Heap,
  task: Task,
  slots: Count,
  payload: Count,
  calls: [Call],
) -> Ref {
  spec bytes = 16 + 8 * slots + payload
  spec is_kept = (old heap).keeps_room(task, bytes) and every call in calls { spares(call, task) }

  claim if is_kept and fails { fails :full and heap.objects.has_no_free_cell() }

  for call in calls {
    invariant if is_kept { heap.keeps_room(task, bytes) }

    make(edit heap, call)
  }

  proof line.only_one_leads(heap.waiting, task, bytes)
  allocation_is_granted(edit heap, task, slots, payload)
}

fn writes_to(call: Call, object: Ref, slot: Int) -> Bool {
  match call {
    :set(holder, at, _) => holder == object and at == slot
    :copy_slots(_, _, target, to, count) =>
      target == object and 0 <= to <= slot and slot - to < count
    else => false
  }
}

// A slot keeps what was stored in it, until it's written again or its object is freed.
pub fn write_lasts(edit heap: Heap, object: Ref, slot: Int, value: Ref?, calls: [Call]) {
  claim succeeds
    == ((old heap).get(object, slot) succeeds
      and if value is some(target) { (old heap).has(target) })
  claim if succeeds and heap.has(object) { heap.get(object, slot) == value }

  heap.set(object, slot, value)
  for call in calls {
    invariant heap.objects.slot_is(object, slot, value) or heap.objects.has_freed(object)

    if writes_to(call, object, slot) { return }
    make(edit heap, call)
  }
}

// After a copy, the target's run holds what the source's run held, and no other slot has changed.
pub fn copy_changes_just_its_run(
  edit heap: Heap,
  source: Ref,
  from: Int,
  target: Ref,
  to: Int,
  count: Int,
) {
  claim if (old heap).has(source) and (old heap).has(target) {
    if from >= 0
        and to >= 0
        and count >= 0
        and from + count <= (old heap).slot_count(source)
        and to + count <= (old heap).slot_count(target) {
      succeeds
    } else {
      fails :no_such_slot
    }
  } else {
    fails :freed
  }

  claim if fails { identical(heap, old heap) }
  claim if succeeds {
    every offset in 0..count {
      heap.get(target, to + offset) == (old heap).get(source, from + offset)
    }
  }

  claim every object: Ref {
    every slot: Int {
      if (old heap).get(object, slot) returns held
          and not (object == target and to <= slot < to + count) {
        heap.get(object, slot) == held
      }
    }
  }

  claim every object: Ref {
    heap.has(object) == (old heap).has(object)
      and if heap.has(object) { heap.slot_count(object) == (old heap).slot_count(object) }
  }

  heap.copy_slots(source, from, target, to, count)
}

pub proof fn no_slot_dangles(heap: Heap, object: Ref, slot: Int) {
  claim heap.has(heap.roots())
  claim if heap.get(object, slot) returns some(target) { heap.has(target) }

  // A live object's slots can all be read.
  claim if heap.has(object) and 0 <= slot < heap.slot_count(object) {
    heap.get(object, slot) succeeds
  }
}

pub proof fn size_is_that_of_live_objects(heap: Heap) {
  claim heap.size() == heap.objects.live_bytes()
}

pub proof fn size_is_within_limit(heap: Heap) {
  claim if heap.limit() is some(limit) { heap.size() <= limit }
}
