// The room that's kept for the task that has waited longest, and what that means for the others.

import marker { Heap, Ref, Task }
import random
import ./helpers { ann, ask, bo, finish_cycle, reachable_bytes, store_somewhere, tight_heap }

test "until a cycle has ended, a small object goes ahead of a large one that doesn't fit" {
  var heap = tight_heap()
  expect ask(edit heap, ann, 700) fails :wait
  _ = ask(edit heap, bo, 16)
  expect heap.size() == 832 and heap.is_waiting(ann) and not heap.is_waiting(bo)
}

// A tight heap whose garbage has been freed, so that 700 bytes are kept for Ann. Bo waits for 100.
fn heap_with_kept_room() -> Heap {
  var heap = tight_heap()
  expect ask(edit heap, ann, 700) fails :wait
  for _ in 0..2 { heap.idle() }
  expect heap.size() == 216 and not heap.is_marking()
  expect ask(edit heap, bo, 100) fails :wait
  heap
}

test "the task that has waited longest gets the room that was kept for it" {
  var heap = heap_with_kept_room()
  _ = ask(edit heap, ann, 700)
  expect heap.size() == 916
}

test "kept room is released when its task gives up" {
  var heap = heap_with_kept_room()
  heap.give_up(ann)
  _ = ask(edit heap, bo, 100)
  expect heap.size() == 316
}

test "others can have what's left beside the kept room" {
  var heap = heap_with_kept_room()
  _ = ask(edit heap, Task(3), 84)
  _ = ask(edit heap, ann, 700)
  expect heap.size() == 1000
}

test "room that's kept for another task can make a wait hopeless" {
  var heap = heap_with_kept_room()
  expect ask(edit heap, bo, 100) fails :wait
  expect ask(edit heap, bo, 100) fails :out_of_memory
  expect heap.size() == 216 and heap.is_waiting(ann)
}

test "no room is kept while a lower limit leaves too little for it" {
  var heap = heap_with_kept_room()
  heap.set_limit(915)
  _ = ask(edit heap, bo, 100)
  expect heap.size() == 316 and heap.is_waiting(ann)
}

test "an object that fits is granted, even if its own slice frees room for a task that waits" {
  var heap = tight_heap()
  for _ in 0..2 { expect ask(edit heap, ann, 700) fails :wait }
  _ = ask(edit heap, bo, 184)
  expect heap.size() == 400 and heap.finished_cycles == 1 and heap.is_waiting(ann)
}

// A heap whose goal and limit are 1,000,000, in which Bo has left this much garbage.
fn littered_heap(root_slots: Int, garbage: Int) -> Heap {
  var heap = Heap.new(goal: 1_000_000, root_slots)
  heap.set_limit(1_000_000)
  _ = ask(edit heap, bo, garbage)
  heap
}

// Returns false if the task is told to wait, and fails if it's out of memory.
fn is_granted(edit heap: Heap, task: Task, bytes: Int) -> Bool {
  _ = ask(edit heap, task, bytes) catch :wait { return false }
  true
}

test "two tasks whose objects don't fit together both keep getting them" {
  var heap = littered_heap(root_slots: 1500, garbage: 300_000)
  var loads = "", others = ""
  for _ in 0..1000 {
    loads.add(if is_granted(edit heap, ann, 700_000) { "g" } else { "w" })
    others.add(if is_granted(edit heap, bo, 300_000) { "g" } else { "w" })
  }

  expect loads.first_bytes(3) == "wwg"
  expect not loads.contains("wwww") and not others.contains("wwww")
}

test "a loader gets its object while another task makes short-lived ones" {
  var heap = littered_heap(root_slots: 10_000, garbage: 400_000)
  while not is_granted(edit heap, ann, 800_000) {
    for _ in 0..1000 {
      if not is_granted(edit heap, bo, 100) { break }
    }

    expect heap.finished_cycles < 3
  }

  expect heap.finished_cycles < 3
}

// A tight heap in which 700 bytes are kept for Ann, though Bo's garbage is still in their way.
fn heap_with_expected_room() -> Heap {
  var heap = tight_heap()
  expect ask(edit heap, ann, 700) fails :wait
  _ = ask(edit heap, bo, 100)
  expect heap.size() == 916
  expect finish_cycle(edit heap).survived_bytes == 316
  expect ask(edit heap, bo, 16) fails :wait
  heap
}

test "room is kept for an object that would fit beside what a cycle found" {
  var heap = heap_with_expected_room()
  expect ask(edit heap, ann, 700) fails :wait
  _ = ask(edit heap, ann, 700)
  expect heap.size() == 916
}

test "room that's kept for an object that didn't fit yet can make another wait hopeless" {
  var heap = tight_heap()
  expect ask(edit heap, ann, 700) fails :wait
  _ = ask(edit heap, bo, 100)
  heap.idle()
  expect heap.size() == 316 and not heap.is_marking()

  for _ in 0..2 { expect ask(edit heap, bo, 100) fails :wait }
  expect ask(edit heap, bo, 100) fails :out_of_memory
  expect heap.size() == 216 and heap.is_waiting(ann)
  _ = ask(edit heap, ann, 700)
  expect heap.size() == 916
}

test "giving up releases the tasks that were held up for an object that didn't fit yet" {
  var heap = heap_with_expected_room()
  heap.give_up(ann)
  _ = ask(edit heap, bo, 16)
  expect heap.size() == 332
}

test "100,000 tasks can wait at once, and each has room kept in its turn" {
  tasks = 100_000
  var heap = Heap.new(goal: 1 << 40, root_slots: 10 * tasks, slice_budget: 1)
  _ = heap.allocate(Task(0), 0)
  heap.set_limit(heap.size())
  for n in 0..tasks { expect heap.allocate(Task(n), 0) fails :wait }

  for n in 0..tasks - 1 {
    heap.set_limit(heap.size() + 16)
    expect heap.allocate(Task(n + 1), 0) fails :wait
    _ = heap.allocate(Task(n), 0)
    expect not heap.is_waiting(Task(n))
  }
}

// Tasks that each keep asking for one size of object, under a limit of 2,000 bytes.
type Crowd {
  heap: Heap,
  payloads: List<Int>,
  // How likely a new object is to be stored.
  store_chance: F64,
  // The tasks that are waiting, oldest first, and how many cycles had ended when the first got
  // there.
  line: List<Task> = [],
  led_since: Int = 0,
}

fn Crowd.new(edit rng: random.Rng) -> Crowd {
  var heap = Heap.new(rng.below(4000), rng.between(1, 30), slice_budget: rng.between(1, 30))
  heap.set_limit(2000)
  payloads = List.filled_by(rng.between(2, 4), _ => rng.below(1600))
  Crowd { heap, payloads, store_chance: if rng.chance(0.5) { 0.0 } else { rng.float() } }
}

fn Crowd.ask(edit self, edit rng: random.Rng, task: Task) {
  object = @heap.allocate(task, 0, @payloads[Int(task)]) catch problem {
    if problem is :out_of_memory { return @leave(task) }

    expect problem is :wait
    if @line.is_empty() { @led_since = @heap.finished_cycles }
    @line.push_unique(task)
    if @line[0] == task { expect @heap.finished_cycles < @led_since + 4 }
    return
  }

  @leave(task)
  if rng.chance(@store_chance) {
    store_somewhere(edit @heap, edit rng, [@heap.roots()], object)
  }
}

fn Crowd.leave(edit self, task: Task) {
  if @line.first() == task { @led_since = @heap.finished_cycles }
  @line.retain(other => other != task)
}

test "whatever others do, the task that has waited longest is answered within four cycles" (
  seed: u32,
) {
  var rng = random.new(seed)
  for _ in 0..20 {
    var crowd = Crowd.new(edit rng)
    for _ in 0..200 {
      task = Task(rng.below(crowd.payloads.size))
      var cycles = crowd.heap.finished_cycles
      match rng.below(30) {
        0 => crowd.heap.idle()
        1 => crowd.heap.pay(task)
        2 => crowd.heap.start_cycle()
        3 => crowd.heap.set_goal(rng.below(4000))
        4 | 5 => store_somewhere(edit crowd.heap, edit rng, [crowd.heap.roots()], none)
        6 => {
          crowd.heap.give_up(task)
          crowd.leave(task)
        }
        else => crowd.ask(edit rng, task)
      }

      // It asks again after each cycle ends.
      while crowd.heap.finished_cycles > cycles and crowd.line.first() is some(longest) {
        cycles = crowd.heap.finished_cycles
        crowd.ask(edit rng, longest)
      }
    }
  }
}

test "no garbage that others make can get the longest wait refused" (seed: u32) {
  var rng = random.new(seed), payloads = Map<Ref, Int>()
  var heap = Heap.new(rng.below(4000), rng.between(1, 8), slice_budget: rng.between(1, 10))
  heap.set_limit(2000)
  for _ in 0..30 {
    // The object fits beside what's reachable, often exactly.
    most = 2000 - reachable_bytes(heap, payloads) - 16
    if most < 0 { break }
    payload = if rng.chance(0.5) { most } else { rng.between(0, most) }
    loop {
      object = heap.allocate(Task(0), 0, payload) catch :wait {
        make_garbage(edit heap, edit rng)
        continue
      }

      payloads[object] = payload
      if payload < 500 { store_somewhere(edit heap, edit rng, [heap.roots()], object) }
      break
    }

    make_garbage(edit heap, edit rng)
    for other in 1..=3 { heap.give_up(Task(other)) }
  }
}

// Tasks 1 to 3 take a few turns, and store nothing.
fn make_garbage(edit heap: Heap, edit rng: random.Rng) {
  for _ in 0..rng.below(4) {
    task = Task(rng.between(1, 3))
    match rng.below(6) {
      0 => heap.idle()
      1 => heap.pay(task)
      else => _ = heap.allocate(task, rng.below(3), rng.below(1 << rng.below(10))) catch problem {
        expect problem is :wait | :out_of_memory
      }
    }
  }
}
