import random

// Returns an array of objects that have no slots, and a trace that has just started from it.
fn array_of_leaves(count: Size) -> (Store, Trace) {
  var objects = Store.new(), marking = Trace.new()
  _ = objects.put(0, count, 0)
  for leaf in 1..=count {
    _ = objects.put(u32(leaf), 0, 0)
    _ = objects.replace_target(0, leaf - 1, u32(leaf))
  }

  marking.marks.make_room(u32(count))
  marking.restart()
  (objects, marking)
}

test "a slice stops inside a giant array, and the next one resumes there" {
  budget = each(1, 7, 100, 1000)
  (built, started) = array_of_leaves(10_500)
  var objects = built, marking = started

  // The queues show how many slots and objects were really visited, whatever `scan` reports.
  for slices in 1..=21_000 / budget {
    expect marking.scan(edit objects, budget) == budget
    slots_visited = marking.discovered.size + marking.gray.size + marking.loaded
    objects_visited = 1 + marking.scanned - marking.unfinished.size
    expect slots_visited + objects_visited == slices * budget
  }

  expect marking.scan(edit objects, 20_000) == 1 and marking.is_complete()
}

type Shape = chain | chain_with_leaves | tree | graph | graph_of_arrays

const object_count = 300

fn targets_in(shape: Shape, cell: Int, edit rng: random.Rng) -> List<Int> {
  match shape {
    :chain => [cell + 1]
    :chain_with_leaves => if cell % 2 == 0 { [cell + 1, cell + 2] } else { [] }
    :tree => List.filled_by(inline_slots, slot => cell * inline_slots + slot + 1)
    :graph => [cell + 1] + List.filled_by(rng.below(8), _ => rng.below(object_count + 30))
    :graph_of_arrays =>
      [cell + 1] + List.filled_by(rng.below(1 << rng.below(10)), _ => rng.below(object_count))
  }
}

// Every object is reachable. A target past the last one stands for an empty slot.
fn build(shape: Shape, edit rng: random.Rng) -> Store {
  var objects = Store.new()
  for cell in 0..object_count {
    targets = targets_in(shape, cell, edit rng)

    // A large payload boxes an object that has few slots.
    _ = objects.put(u32(cell), targets.size, if rng.chance(0.05) { 1 << 20 } else { 0 })
    for slot, target in targets {
      if target < object_count { _ = objects.replace_target(u32(cell), slot, u32(target)) }
    }
  }

  objects
}

// The headers show which objects were really scanned in the first cycle.
fn visited(objects: Store, marking: Trace) -> Int {
  var units = marking.unfinished.sum(part => Int(part.next_slot))
  for cell in u32(0)..object_count {
    if objects.is_known_to_outlive(objects.ref_to(cell), 1) {
      units += 1 + objects.targets(cell).size
    }
  }

  units
}

test "each slice visits just what it counts, in chains, trees and graphs" {
  (shape, most) = (each(Shape.all), each(1, 3, 8, 50, 1000))
  var rng = random.new(most), objects = build(shape, edit rng), marking = Trace.new(), counted = 0
  objects.start_cycle(1)
  marking.marks.make_room(object_count)
  marking.restart()

  whole = List.filled_by(object_count, cell => 1 + objects.targets(u32(cell)).size).sum()
  while counted < whole {
    budget = rng.between(0, most)
    work = marking.scan(edit objects, budget)
    expect work == min(budget, whole - counted)
    counted += work
    expect visited(objects, marking) == counted and marking.is_complete() == (counted == whole)
  }
}
