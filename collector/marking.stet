// Marking, a slice at a time. It has one unit of work for each object, and one for each of its
// slots.
//
// What a cycle keeps, and the unit of work on which it ends, don't depend on the order in which
// objects are scanned. So the order is the one that waits least for memory, and each stage handles
// a batch, so that its cache misses overlap:
//
//   discovered or recorded -> marked, and pushed on `gray` -> prefetched, in `loading` -> scanned

part marking_batch, marking_spec

import masks
import ./cell_set { CellSet, Weights }
import ./store { Ref, Store, Totals, inline_slots, no_cell }

pub const roots_cell: u32 = 0

// How many objects are on their way into the cache.
const loading_size = 64

// A round only scans the objects that were prefetched earliest, so the others have three more
// rounds to arrive. The slots of this many also fit in the room that a batch has left, which those
// of a whole ring wouldn't.
const scans_per_round = loading_size / 4

// An object whose scan goes on from this slot.
type Unfinished { cell: u32, next_slot: u32 = 0 }

pub type Trace {
  pub marks: CellSet,
  // The objects that have been scanned, or were allocated during the cycle.
  pub kept: Totals = Totals {},
  // What scanning discovered, and what the write barrier recorded. They're apart so that a write
  // never does any of a slice's work.
  discovered: Batch = Batch {},
  recorded: Batch = Batch {},
  gray: List<u32> = [],
  // A ring, of which `loaded - scanned` places are in use.
  loading: [u32; loading_size] = [no_cell; loading_size],
  loaded: Size = 0,
  scanned: Size = 0,
  // Boxed objects, and any that a slice had too little budget left for.
  unfinished: List<Unfinished> = [],
}
  claim @recorded.size <= batch_size and @recorded.size % 2 == 0

pub fn Trace.new() -> Trace {
  claim result.is_drained()

  Trace { marks: CellSet.new() }
}

internal fn Trace.restart(edit self) {
  proved require @is_drained()
  claim every objects: Store { @is_sound(objects) }
  claim @kept == Totals {}
    and every weights: Weights { @finished_weight(weights) == 0 and @progress(weights) == 0 }
  claim every cell: u32 {
    @has_reached(cell) == (cell == no_cell or cell == roots_cell)
  }

  @marks.clear()
  @kept = Totals {}
  (@loaded, @scanned) = (0, 0)
  _ = @marks.add(roots_cell)
  @unfinished.push(Unfinished { cell: roots_cell })
}

// Sees to it that this cycle keeps both objects. Either may be no_cell.
internal inline fn Trace.record(edit self, first: u32, second: u32) {
  proved require @marks.holds(roots_cell)
  claim looked_up_at_most(64)
  claim every cell: u32 {
    @has_reached(cell) == (cell == first or cell == second or (old self).has_reached(cell))
  }

  claim every cell: u32 {
    if (old @marks).holds(cell) { @marks.holds(cell) }
  }

  claim every objects: Store {
    if (old self).is_sound(objects) { @is_sound(objects) }
  }

  claim every objects: Store { @has_advanced(old self, 0, objects) }

  if @recorded.size >= batch_size { @recorded.shade(edit @marks, edit @gray) }

  at = @recorded.size
  @recorded.cells[at] = first
  @recorded.cells[at + 1] = second
  @recorded.size = at + 2
  @marks.prefetch(or_roots(first))
  @marks.prefetch(or_roots(second))
}

// Sees to it that this cycle keeps all of these objects. Any may be no_cell. A run is a batch
// already, so its marks are looked up at once.
internal fn Trace.record_run(edit self, cells: [u32]) {
  proved require @marks.holds(roots_cell)
  claim looked_up_at_most(cells.size)
  claim every cell: u32 {
    @has_reached(cell) == (cells.has(cell) or (old self).has_reached(cell))
  }

  claim every cell: u32 {
    if (old @marks).holds(cell) { @marks.holds(cell) }
  }

  claim every objects: Store {
    if (old self).is_sound(objects) { @is_sound(objects) }
  }

  claim every objects: Store { @has_advanced(old self, 0, objects) }

  shade_all(cells, edit @marks, edit @gray)
}

pub fn Trace.is_complete(self) -> Bool {
  claim result == @is_drained()

  not @has_objects_to_scan() and @discovered.size == 0 and @recorded.size == 0
}

fn Trace.has_objects_to_scan(self) -> Bool {
  @scanned < @loaded or not @gray.is_empty() or not @unfinished.is_empty()
}

// Scans for at most `budget` units, and returns how many it used.
internal fn Trace.scan(edit self, edit objects: Store, budget: Size) -> Size {
  proved require @is_sound(objects)
  claim @is_sound(objects) and @follows(old self, old objects)
  claim @only_kept_marked(objects, old objects)
  claim @has_advanced(old self, result, old objects)
  claim looked_up_at_most(result + (old self).batched() - @batched())
  claim result <= budget
  claim result == budget or @is_drained()

  // Each round but the first does some work, so there's no long search that the budget leaves out.
  claim Trace.load_more.calls.size <= result + 1
  claim terminates

  var left: Size = budget
  while left > 0 and not @is_complete() {
    decreases 2 * left + Int(not @is_ready())

    // Each round keeps what's claimed of the whole slice, for the work that's been done so far.
    invariant @is_sound(objects) and @follows(old self, old objects)
    invariant @has_advanced(old self, budget - left, old objects)
    invariant looked_up_at_most(budget - left + (old self).batched() - @batched())
    invariant @only_kept_marked(objects, old objects)
    invariant Trace.load_more.calls.size <= budget - left + Int(@is_ready())

    if @discovered.size >= batch_size { @discovered.shade(edit @marks, edit @gray) }

    left -= @follow_chain(edit objects, left)
    prove @follows(old self, old objects)  // Each half of a round is far quicker to prove alone.
    first_discovered = @discovered.size
    done = @scan_loaded(edit objects, left)
    left -= done

    // An array only adds to the gray objects when they run short, which keeps their number down.
    if done == 0 or @gray.is_empty() or left <= inline_slots {
      left -= @scan_part(edit objects, left)
    }

    prove @follows(old self, old objects)  // As above.
    for cell in @discovered.cells[first_discovered..@discovered.size] {
      @marks.prefetch(or_roots(cell))
    }

    @load_more(objects)
  }

  budget - left
}

// While there's just one object to scan, as along a chain, a batch would only add steps.
inline fn Trace.follow_chain(edit self, edit objects: Store, budget: Size) -> Size {
  proved require @is_sound(objects)
  claim @is_sound(objects) and @follows(old self, old objects)
  claim @only_kept_marked(objects, old objects)
  claim @has_advanced(old self, result, old objects)
  claim looked_up_at_most(result + (old self).batched() - @batched())
  claim if result == 0 { identical(self, old self) }

  var left: Size = budget
  while @loaded - @scanned == 1 and @gray.is_empty() {
    decreases left

    cell = @loading[@scanned % loading_size]
    if objects.is_boxed(cell) or objects.targets(cell).size >= left { break }
    left -= @scan_link(edit objects, cell)
  }

  budget - left
}

// Scans the only loaded object, and loads what it points to at once.
inline fn Trace.scan_link(edit self, edit objects: Store, cell: u32) -> Size {
  proved require @loaded - @scanned == 1 and cell == @loading[@scanned % loading_size]
  proved require not objects.has_box(cell)
  proved require @is_sound(objects)
  claim @is_sound(objects) and @follows(old self, old objects)
  claim @only_kept_marked(objects, old objects)
  claim @has_advanced(old self, result, old objects)
  claim looked_up_at_most(result + (old self).batched() - @batched())
  claim result > 0

  targets = objects.targets(cell)
  for slot, target in targets {
    invariant @is_sound(objects) and @follows(old self, objects) and @has_passed(targets, slot)
    invariant @has_advanced(old self, 0, objects)
    invariant looked_up_at_most(slot)
    invariant old @loaded <= @loaded <= old @loaded + slot
      and cell == @loading[@scanned % loading_size]

    if target == no_cell or not @marks.add(target) { continue }
    spec ring = @loading
    @loading[@loaded % loading_size] = target
    proof rings_agree(ring, @loading, @scanned, @loaded, objects.work())
    proof rings_agree(ring, @loading, @scanned, @loaded, objects.bytes())
    @loaded += 1
  }

  slots = targets.size
  proof ring_loses_first(@loading, @scanned, @loaded, objects.work())
  proof ring_loses_first(@loading, @scanned, @loaded, objects.bytes())
  @scanned += 1
  @kept.add_object(slots, objects.payload(cell))
  objects.keep(cell)
  1 + slots
}

// Scans one round's whole objects, or stops at one that doesn't fit the budget.
inline fn Trace.scan_loaded(edit self, edit objects: Store, budget: Size) -> Size {
  proved require @is_sound(objects)
  claim @is_sound(objects) and @follows(old self, old objects)
  claim @only_kept_marked(objects, old objects)
  claim @has_advanced(old self, result, old objects)
  claim @batched() <= (old self).batched() + result
  claim if result == 0 and (old @scanned < @loaded or old @unfinished.size > 0) {
    @scanned < @loaded or @unfinished.size > 0
  }

  var left: Size = budget, size = @discovered.size, at = @scanned, kept = @kept
  end = min(@loaded, at + scans_per_round)
  while at < end {
    spec now = Trace { ..self, discovered: Batch { ..@discovered, size }, scanned: at, kept }

    invariant now.is_sound(objects) and now.follows(old self, old objects)
    invariant @only_kept_marked(objects, old objects)
    invariant now.has_advanced(old self, budget - left, old objects)

    proof ring_loses_first(@loading, at, @loaded, objects.work())
    proof ring_loses_first(@loading, at, @loaded, objects.bytes())
    cell = @loading[at % loading_size]
    if objects.is_boxed(cell) {
      objects.prefetch_box(cell)
      @unfinished.push(Unfinished { cell })
    } else {
      slots = objects.targets(cell).size
      if slots >= left { break }
      spec earlier = @discovered.cells[..size]
      @discovered.cells[size..size + inline_slots].copy_from(objects.padded_targets(cell))
      kept.add_object(slots, objects.payload(cell))
      objects.keep(cell)
      prove @discovered.cells[..size + slots] == earlier + objects.object(cell).targets
      size += slots
      left -= 1 + slots
    }

    at += 1
  }

  (@discovered.size, @scanned, @kept) = (size, at, kept)
  budget - left
}

// Scans as much of one object as fits the budget and the batch.
inline fn Trace.scan_part(edit self, edit objects: Store, budget: Size) -> Size {
  proved require @is_sound(objects)
  claim @is_sound(objects) and @follows(old self, old objects)
  claim @only_kept_marked(objects, old objects)
  claim @has_advanced(old self, result, old objects)
  claim @batched() <= (old self).batched() + result
  claim if budget > 0
      and old @discovered.size < batch_room
      and (old @scanned < @loaded or old @unfinished.size > 0) {
    result > 0
  }

  if budget == 0 { return 0 }
  if @unfinished.is_empty() {
    if @scanned >= @loaded { return 0 }
    @begin_part(objects)
  }

  count = @scan_slots(objects, budget)
  part = @unfinished[@unfinished.size - 1]
  if part.next_slot < objects.targets(part.cell).size or count == budget { return count }

  // An object's own unit comes after its slots.
  @finish_part(edit objects)
  count + 1
}

inline fn Trace.begin_part(edit self, objects: Store) {
  proved require @scanned < @loaded
  proved require @is_sound(objects)
  claim @is_sound(objects) and @follows(old self, objects)
  claim @has_advanced(old self, 0, objects)

  @unfinished.push(Unfinished { cell: @loading[@scanned % loading_size] })
  proof ring_loses_first(@loading, @scanned, @loaded, objects.work())
  @scanned += 1
}

// Goes on with the last unfinished object's slots, and returns how many it scanned.
inline fn Trace.scan_slots(edit self, objects: Store, budget: Size) -> Size {
  proved require @is_sound(objects)
  claim @is_sound(objects) and @follows(old self, objects)
  claim @has_advanced(old self, result, objects)
  claim @batched() == (old self).batched() + result

  edit part = @unfinished[@unfinished.size - 1]
  rest = objects.targets(part.cell)[part.next_slot..]
  count = min(rest.size, min(budget, batch_room - @discovered.size))
  @discovered.extend(rest[..count])
  part.next_slot += u32(count)

  count
}

inline fn Trace.finish_part(edit self, edit objects: Store) {
  proved require @unfinished.last() is some(part)
    and part.next_slot >= objects.object(part.cell).targets.size
  proved require @is_sound(objects)
  claim @is_sound(objects) and @follows(old self, old objects)
  claim @only_kept_marked(objects, old objects)
  claim @has_advanced(old self, 1, old objects)

  cell = @unfinished[@unfinished.size - 1].cell
  @kept.add_object(objects.targets(cell).size, objects.payload(cell))
  objects.keep(cell)
  @unfinished.pop()
  if @unfinished.last() is some(next) { objects.targets(next.cell).prefetch(next.next_slot) }
}

inline fn Trace.load_more(edit self, objects: Store) {
  proved require @is_sound(objects)
  claim @is_sound(objects) and @follows(old self, objects)
  claim @has_advanced(old self, 0, objects)
  claim looked_up_at_most((old self).batched() - @batched())
  claim @is_ready()

  if @gray.is_empty() and @scanned >= @loaded { @discovered.shade(edit @marks, edit @gray) }

  // A cycle has to end on its last unit of work, so this can't be left for the next slice.
  if not @has_objects_to_scan() { @recorded.shade(edit @marks, edit @gray) }

  @load_gray(objects)
}

inline fn Trace.load_gray(edit self, objects: Store) {
  proved require @is_sound(objects)
  claim @is_sound(objects) and @follows(old self, objects)
  claim @has_advanced(old self, 0, objects)

  count = min(loading_size - (@loaded - @scanned), @gray.size)
  for offset, cell in @gray.last_items(count) {
    invariant every at in @scanned..@loaded {
      @loading[at % loading_size] == (old @loading)[at % loading_size]
    }

    invariant every at in @loaded..@loaded + offset {
      @loading[at % loading_size] == @gray[@gray.size - count + at - @loaded]
    }

    invariant every weights: Weights {
      ring_sum(@loading, @scanned, @loaded + offset, weights)
        == ring_sum(old @loading, @scanned, @loaded, weights)
          + weights.sum(@gray[@gray.size - count..][..offset])
    }

    objects.prefetch(cell)
    @loading[(@loaded + offset) % loading_size] = cell
  }

  @loaded += count
  @gray.truncate(@gray.size - count)
  prove every cell: u32 { @is_queued(cell) == (old self).is_queued(cell) }
}
