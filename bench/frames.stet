// Times an interactive program's heap: about 4 million live objects hang from one array of a
// million slots, and in each frame 64 tasks allocate, read, write and pay, before some spare time.
//
// The checksum covers what was read and every report, so two builds that agree print the same one.

import marker { Heap, Ref, Report, Task }
import random

const task_count = 64
const busy_tasks = 4
const allocations_per_frame = 2000
const reads_per_frame = 4000
const writes_per_frame = 4000

// The array's slots hold chains, then trees, and then nodes.
const first_tree = 1000
const first_node = 440_000
const array_slots = 1_000_000
const chain_length = 1000
const tree_depth = 3

// An object's first slots hold the rest of its tree or chain. The others link to random nodes.
const branch_slots = 2

// Reading the clock takes longer than most calls, so they're only timed one by one on request.
type Stopwatch { is_on: Bool, longest: Duration = 0s, calls: Int = 0, over_100us: Int = 0 }

inline fn Stopwatch.time<T, E>(edit self, call: fn() -> T fails E) -> T fails E {
  if not @is_on { return call() }

  start = Clock.monotonic()
  answer = call()
  took = Clock.monotonic() - start
  @longest = max(@longest, took)
  @calls += 1
  @over_100us += Int(took > 100us)
  answer
}

type Program {
  heap: Heap,
  array: Ref,
  rng: random.Rng,
  watch: Stopwatch,
  // For each chain, the link whose successor is replaced next.
  cursors: List<Ref> = [],
  // What this frame has read, which is what it can write to, and the nodes among that.
  seen: List<Ref> = [],
  seen_nodes: List<Ref> = [],
  allocations: Int = 0,
  checksum: u64 = 0,
}

inline fn Program.get(edit self, object: Ref, slot: Int) -> Ref? {
  @watch.time(() => @heap.get(object, slot))
}

inline fn Program.set(edit self, object: Ref, slot: Int, value: Ref?) {
  @watch.time(() => @heap.set(object, slot, value))
}

fn Program.any_task(edit self) -> Task {
  is_busy = @rng.below(4) < 3
  Task(if is_busy { @rng.below(busy_tasks) } else { @rng.between(busy_tasks, task_count - 1) })
}

// Stores a new object in a slot, in place of whatever was there.
fn Program.store_new(edit self, parent: Ref, slot: Int, fewest_slots: Int = 0) -> Ref {
  task = @any_task()
  is_array = @rng.below(50) == 0
  slots = if is_array { @rng.between(8, 100) } else { @rng.between(fewest_slots, 6) }
  payload = if is_array { 0 } else { @rng.between(0, 64) }
  object = @watch.time(() => @heap.allocate(task, slots, payload))
  @set(parent, slot, object)
  @allocations += 1
  object
}

// allow(may-not-terminate): each call is one level shallower, from tree_depth down.
fn Program.plant_tree(edit self, parent: Ref, slot: Int, depth: Int) {
  tree = @store_new(parent, slot)
  if depth <= 1 { return }
  for branch in 0..min(@heap.slot_count(tree), branch_slots) {
    @plant_tree(tree, branch, depth - 1)
  }
}

fn Program.replace_link(edit self, chain: Int) {
  before = @cursors[chain]
  if @get(before, 0) is some(link) and @get(link, 0) is some(rest) {
    fresh = @store_new(before, 0, fewest_slots: 1)
    @set(fresh, 0, rest)
    @cursors[chain] = fresh
  } else {
    @cursors[chain] = @get(@array, chain) else panic("a chain keeps its head")
  }
}

fn Program.populate(edit self) {
  for chain in 0..first_tree {
    var link = @store_new(@array, chain, fewest_slots: 1)
    @cursors.push(link)
    for _ in 1..chain_length { link = @store_new(link, 0, fewest_slots: 1) }
  }

  for slot in first_tree..first_node { @plant_tree(@array, slot, tree_depth) }
  for slot in first_node..array_slots { _ = @store_new(@array, slot) }
}

fn Program.replace_objects(edit self, until: Int) {
  while @allocations < until {
    match @rng.below(8) {
      0 | 1 | 2 => @plant_tree(@array, @rng.between(first_tree, first_node - 1), tree_depth)
      3 => _ = @store_new(@array, @rng.between(first_node, array_slots - 1))
      else => @replace_link(@rng.below(first_tree))
    }
  }
}

// Takes random walks from the array, each until it comes to an empty slot or an object with none.
fn Program.read_references(edit self) {
  @seen.clear()
  @seen_nodes.clear()
  var object = @array
  for _ in 0..reads_per_frame {
    slot = @rng.below(@heap.slot_count(object))
    if @get(object, slot) is some(found) {
      @seen.push(found)
      if slot >= first_node { @seen_nodes.push(found) }
      object = if @heap.slot_count(found) > 0 { found } else { @array }
    } else {
      object = @array
    }
  }

  @add_to_checksum([@seen.size])
}

fn Program.write_references(edit self) {
  var writes = 0
  while writes < writes_per_frame {
    object = @rng.choice(@seen) else panic("the array has no empty slots")
    slots = @heap.slot_count(object)
    if slots <= branch_slots { continue }
    @set(object, @rng.between(branch_slots, slots - 1), @rng.choice(@seen_nodes))
    writes += 1
  }
}

fn Program.pay_debts(edit self) {
  for number in 0..task_count {
    while @heap.debt(Task(number)) > 0 { _ = @watch.time(() => @heap.pay(Task(number))) }
  }
}

fn Program.add_to_checksum(edit self, numbers: [Int]) {
  for number in numbers { @checksum = (@checksum *% 1_000_003) +% u64(number) }
}

fn Program.read_report(edit self, report: Report) {
  @add_to_checksum([report.start_bytes, report.peak_bytes, report.survived_bytes])
  @add_to_checksum([report.work, report.spare_work, report.unspent_credit])
  for size, count in report.slice_sizes { @add_to_checksum([size, count]) }
  for task, account in report.accounts {
    @add_to_checksum([Int(task), account.allocated, account.charged, account.worked, account.debt])
  }
}

fn Program.play(edit self, frames: Int) {
  at_start = @allocations
  for frame in 1..=frames {
    @replace_objects(until: at_start + frame * allocations_per_frame)
    @read_references()
    @write_references()
    if frame % 100 == 0 {
      task = @any_task()
      buffer = @watch.time(() => @heap.allocate(task, slots: 0, payload: 1_000_000))
      @set(@heap.roots(), 1, buffer)
    }

    @pay_debts()
    for _ in 0..@rng.between(0, 20) { _ = @watch.time(() => @heap.idle()) }
    for report in @watch.time(() => @heap.take_reports()) { @read_report(report) }
  }
}

fn Program.print_phase(edit self, name: Str, took: Duration) {
  Console.print("{name}: {took}")
  if @watch.is_on {
    Console.print(
      "  longest call {@watch.longest}, {@watch.over_100us} of {@watch.calls} over 0.1ms"
    )
  }

  @watch = Stopwatch { is_on: @watch.is_on }
}

fn main() -> u8 {
  is_on = match Env.args() {
    [] => false
    ["--each-call"] => true
    else => {
      Log.line("usage: frames [--each-call]")
      return 2
    }
  }

  start = Clock.monotonic()
  var heap = Heap.new(goal: 1 << 40, root_slots: 2, slice_budget: 1000)
  array = heap.allocate(Task(0), array_slots)
  heap.set(heap.roots(), 0, array)
  var program = Program { heap, array, rng: random.new(1), watch: Stopwatch { is_on } }
  program.populate()
  program.heap.set_goal(2 * program.heap.size())
  built = Clock.monotonic()
  program.print_phase("building {program.allocations} objects", built - start)

  program.play(frames: 20_000)
  program.print_phase("20,000 frames", Clock.monotonic() - built)
  Console.print("{program.heap.finished_cycles} cycles, checksum {program.checksum.hex(16)}")
  0
}
