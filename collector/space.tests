import random

test "each slot starts empty, and keeps what's stored in it" {
  count = each(1, inline_slots, inline_slots + 1, 100)
  var space = Space.new(1)
  object = space.allocate(count, 0)
  leaves = List.filled_by(count, _ => space.allocate(0, 0))
  for slot, leaf in leaves {
    expect space.get(object, slot) is none
    space.set(object, slot, leaf)
  }

  space.set(object, 0, none)
  expect space.slot_count(object) == count and space.get(object, 0) is none
  for slot in 1..count { expect space.get(object, slot) == leaves[slot] }
}

test "a slot that the object doesn't have is refused" {
  count = each(0, 2, inline_slots + 1)
  slot = each(-1, count, Int.max_value())
  var space = Space.new(1)
  object = space.allocate(count, 0)
  expect space.get(object, slot) fails :no_such_slot
  expect space.set(object, slot, object) fails :no_such_slot
}

test "an object takes 16 bytes, 8 for each slot, and its payload" {
  var space = Space.new(2)
  expect space.used.bytes == 32 and space.slot_count(space.roots()) == 2
  _ = space.allocate(3, 100)
  expect space.used.bytes == 32 + 140
}

fn Space.collect(edit self) {
  @start_marking()
  while @is_marking { _ = @mark(5) }
}

test "an object survives being moved from an unscanned slot to a scanned one" {
  var space = Space.new(3)
  object = space.allocate(0, 0)
  space.set(space.roots(), 2, object)
  space.start_marking()
  expect space.mark(1) == 1
  space.set(space.roots(), 2, none)
  space.set(space.roots(), 0, object)
  expect space.mark(100) == 4 and space.has(object)
}

test "an object that's dropped or allocated during a cycle survives that one, but not the next" {
  var space = Space.new(1)
  dropped = space.allocate(0, 0)
  space.set(space.roots(), 0, dropped)
  space.start_marking()
  space.set(space.roots(), 0, none)
  fresh = space.allocate(0, 0)
  expect space.mark(100) == 3 and space.has(dropped) and space.has(fresh)

  space.collect()
  expect not space.has(dropped) and not space.has(fresh)
}

test "an unreachable object that's stored during a cycle survives, with what it points to" {
  var space = Space.new(1)
  parent = space.allocate(1, 0)
  child = space.allocate(0, 0)
  space.set(parent, 0, child)
  space.start_marking()
  expect space.mark(1) == 1
  space.set(space.roots(), 0, parent)
  expect space.mark(100) == 4 and space.has(parent) and space.has(child)
}

test "a freed object is refused, even once its cell has been reused" {
  var space = Space.new(1)
  freed = space.allocate(1, 0)
  space.collect()
  if each(false, true) { expect space.allocate(1, 0).cell == freed.cell }
  expect space.get(freed, 0) fails :freed
  expect space.set(freed, 0, none) fails :freed
  expect space.set(space.roots(), 0, freed) fails :freed
  expect space.get(space.roots(), 0) is none
}

test "freed arrays give back their memory, even if their cells are never reused" {
  var space = Space.new(1)
  kept = space.allocate(50, 0)
  space.set(space.roots(), 0, kept)
  space.set(kept, 49, kept)

  // Each array lands in a lower cell than the last.
  for small_objects in reverse 0..100 {
    for _ in 0..small_objects { _ = space.allocate(0, 0) }
    _ = space.allocate(1000, 0)
    expect space.cells.box_count() == 2
    space.collect()
  }

  expect space.get(kept, 49) == kept
}

test "a freed array gives back its memory, even if later ones only take each other's place" {
  var space = Space.new(1)
  for _ in 0..10 { _ = space.allocate(100, 0) }
  large = space.allocate(100_000, 0)
  space.collect()

  for _ in 0..50 {
    for _ in 0..10 { _ = space.allocate(100, 0) }
    space.collect()
  }

  expect space.cells.boxed_slots(large.cell) == 0
}

// The smaller an array is, the fewer boxes are looked through as it's allocated.
type FewSlots = Int where 0 <= it <= 20
type ArraySlots = Int where inline_slots < it <= 20
type Sizes = List<ArraySlots> where it.size > 0

test "whatever came before, any run of arrays soon gives back every freed one's memory" (
  history: List<(FewSlots, Bool)>,
  sizes: Sizes,
) {
  var space = Space.new(history.size), dropped = List<Ref>()
  for slot, (slots, is_kept) in history {
    object = space.allocate(slots, 0)
    if is_kept { space.set(space.roots(), slot, object) } else { dropped.push(object) }
  }

  space.collect()

  // The sizes repeat, as a steady program's do.
  arrays_per_cycle = each(1, 3, 1000)
  for count in 1..=50 * space.cells.box_count() {
    _ = space.allocate(sizes[count % sizes.size], 0)
    if count % arrays_per_cycle == 0 { space.collect() }
  }

  for object in dropped {
    expect space.cells.boxed_slots(object.cell) == 0 or space.cells.ref_to(object.cell) != object
  }
}

// The plain version numbers objects in order of allocation, and stops the world to trace a copy.
type Graph = List<List<Int?>>

fn reachable(graph: Graph, from: [Int]) -> Set<Int> {
  var found = Set<Int>(), pending = copy from
  while pending.pop() is some(object) {
    if found.has(object) { continue }
    found.add(object)
    pending.extend(graph[object].filter_map(target => target))
  }

  found
}

type Model {
  graph: Graph,
  alive: Set<Int>,
  snapshot: Graph = [],
  // What was overwritten or stored during this cycle.
  touched: List<Int> = [],
}

// Frees what the cycle doesn't keep, and returns the work that marking should have taken.
fn Model.end_cycle(edit self) -> Int {
  traced = reachable(@snapshot, [0] + @touched.filter(object => object < @snapshot.size))
  @alive = Set.of(@alive.keys().filter(object => traced.has(object) or object >= @snapshot.size))
  traced.keys().sum(object => 1 + @snapshot[object].size)
}

// Checks that the space has exactly the model's objects, and that none of them dangles.
fn expect_same(space: Space, refs: [Ref], model: Model) {
  for object, ref in refs {
    expect space.has(ref) == model.alive.has(object)
    if not space.has(ref) { continue }
    for slot, target in model.graph[object] {
      expect space.get(ref, slot) == target.map(number => refs[number])
      if target is some(number) { expect space.has(refs[number]) }
    }
  }

  alive = model.alive.keys()
  expect space.used.bytes == alive.sum(object => 16 + 8 * model.graph[object].size + object)
  expect space.used.work == alive.sum(object => 1 + model.graph[object].size)
}

test "each cycle keeps exactly what a stop-the-world trace of its snapshot would" (seed: u32) {
  var rng = random.new(seed), space = Space.new(3), work = 0
  var refs = [space.roots()] + List<Ref>()
  var model = Model { graph: [[none, none, none]], alive: Set.of([0]) }
  for _ in 0..400 {
    // Unreachable objects are picked too, for as long as they haven't been freed.
    alive = model.alive.keys()
    match rng.below(10) {
      0 | 1 => {
        slots = rng.below(inline_slots + 4)
        model.alive.add(refs.size)
        model.graph.push(List<Int?>.filled(slots, none))
        refs.push(space.allocate(slots, payload: refs.size))
      }
      2 => if not space.is_marking {
        space.start_marking()
        model.snapshot = model.graph
        model.touched = []
        work = 0
      }
      3 | 4 => if space.is_marking {
        budget = rng.below(12)
        done = space.mark(budget)
        expect done <= budget
        work += done
        if not space.is_marking {
          expect work == model.end_cycle()
          expect_same(space, refs, model)
        }
      }
      else => {
        object = rng.choice(alive) else panic("the roots are always alive")
        if model.graph[object].is_empty() { continue }
        slot = rng.below(model.graph[object].size)
        value = if rng.chance(0.2) { none } else { rng.choice(alive) }
        space.set(refs[object], slot, value.map(number => refs[number]))
        overwritten = replace(edit model.graph[object][slot], value)
        model.touched.extend([overwritten, value].filter_map(target => target))
      }
    }
  }

  expect_same(space, refs, model)
}

test "there's room for 2^56 bytes, and no more" {
  var space = Space.new(0)
  space.used.bytes = (1 << 56) - 16
  expect space.has_room_for(16) and not space.has_room_for(17)
}

// Leaves a new space as that many cycles would, without running them.
fn Space.skip_cycles(edit self, count: Size) {
  @finished_cycles = count
  @cells.start_cycle(count)
  @cells.keep(roots_cell)
}

test "live and freed objects are told apart after more cycles than a header can count" {
  var space = Space.new(1)
  space.skip_cycles((1 << 20) - 4)
  for _ in 0..8 {
    (kept, garbage) = (space.allocate(0, 0), space.allocate(0, 0))
    space.set(space.roots(), 0, kept)
    expect space.has(garbage)
    space.collect()
    expect space.has(kept) and not space.has(garbage)
  }
}
