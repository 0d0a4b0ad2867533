// Marking, a slice at a time. It has one unit of work for each object, and one for each of its
// slots.
//
// What a cycle keeps, and the unit of work on which it ends, don't depend on the order in which
// objects are scanned. So the order is the one that waits least for memory, and each stage handles
// a batch, so that its cache misses overlap:
//
//   found or recorded -> marked, and pushed on `gray` -> prefetched, in `loading` -> scanned

import ./cell_set { CellSet }
import ./store { Store, Totals, inline_slots, no_cell }

// References wait until there are this many before their marks are looked up.
const batch_size = 64
const batch_room = 256

// How many objects are on their way into the cache.
const loading_size = 64

type Batch { cells: [u32; batch_room] = [no_cell; batch_room], size: Size = 0 }
  where size <= batch_room

// An object whose scan goes on from this slot.
type Unfinished { cell: u32, next_slot: u32 = 0 }

pub type Trace {
  pub marks: CellSet,
  // The objects that have been scanned, or were allocated during the cycle.
  pub kept: Totals = Totals {},
  // What scanning found, and what the write barrier recorded. They're apart so that a write never
  // does any of a slice's work.
  found: Batch = Batch {},
  recorded: Batch = Batch {},
  gray: List<u32> = [],
  // A ring, of which `loaded - scanned` places are in use.
  loading: [u32; loading_size] = [no_cell; loading_size],
  loaded: Size = 0,
  scanned: Size = 0,
  // Boxed objects, and any that a slice had too little budget left for.
  unfinished: List<Unfinished> = [],
}

pub fn Trace.new() -> Trace { Trace { marks: CellSet.new() } }

// The last cycle has to be complete.
pub fn Trace.restart(edit self, roots: u32) {
  @marks.clear()
  @kept = Totals {}
  (@loaded, @scanned) = (0, 0)
  _ = @marks.add(roots)
  @unfinished.push(Unfinished { cell: roots })
}

// Sees to it that this cycle keeps both objects. Either may be no_cell.
pub inline fn Trace.record(edit self, first: u32, second: u32) {
  if @recorded.size >= batch_size { @recorded.shade(edit @marks, edit @gray) }

  at = @recorded.size
  @recorded.cells[at] = first
  @recorded.cells[at + 1] = second
  @recorded.size = at + 2
  @marks.prefetch(or_roots(first))
  @marks.prefetch(or_roots(second))
}

pub fn Trace.is_complete(self) -> Bool {
  not @has_objects_to_scan() and @found.size == 0 and @recorded.size == 0
}

fn Trace.has_objects_to_scan(self) -> Bool {
  @scanned < @loaded or not @gray.is_empty() or not @unfinished.is_empty()
}

// Scans for at most `budget` units, and returns how many it used.
pub fn Trace.scan(edit self, edit objects: Store, budget: Size) -> Size {
  claim result <= budget
  claim result == budget or @is_complete()

  var left: Size = budget
  while left > 0 and not @is_complete() {
    if @found.size >= batch_size { @found.shade(edit @marks, edit @gray) }

    left -= @follow_chain(edit objects, left)
    first_found = @found.size
    done = @scan_loaded(edit objects, left)
    left -= done

    // An array only adds to the gray objects when they run short, which keeps their number down.
    if done == 0 or @gray.is_empty() or left <= inline_slots {
      left -= @scan_part(edit objects, left)
    }

    for cell in @found.cells[first_found..@found.size] { @marks.prefetch(or_roots(cell)) }
    @load_more(objects)
  }

  budget - left
}

// While there's just one object to scan, as along a chain, a batch would only add steps.
inline fn Trace.follow_chain(edit self, edit objects: Store, budget: Size) -> Size {
  var left: Size = budget
  while @loaded - @scanned == 1 and @gray.is_empty() {
    cell = @loading[@scanned % loading_size]
    targets = objects.targets(cell)
    if objects.is_boxed(cell) or targets.size >= left { break }

    @scanned += 1
    for target in targets {
      if target == no_cell or not @marks.add(target) { continue }
      @loading[@loaded % loading_size] = target
      @loaded += 1
    }

    left -= 1 + targets.size
    @kept.add_object(targets.size, objects.payload(cell))
    objects.keep(cell)
  }

  budget - left
}

// Scans whole objects, until one doesn't fit the budget or the batch.
inline fn Trace.scan_loaded(edit self, edit objects: Store, budget: Size) -> Size {
  var left: Size = budget, size = @found.size, at = @scanned, kept = @kept
  end = min(@loaded, at + loading_size / 4)
  while at < end {
    cell = @loading[at % loading_size]
    if objects.is_boxed(cell) {
      objects.prefetch_box(cell)
      @unfinished.push(Unfinished { cell })
    } else {
      slots = objects.targets(cell).size
      if slots >= left { break }
      @found.cells[size..size + inline_slots].copy_from(objects.padded_targets(cell))
      kept.add_object(slots, objects.payload(cell))
      objects.keep(cell)
      size += slots
      left -= 1 + slots
    }

    at += 1
  }

  (@found.size, @scanned, @kept) = (size, at, kept)
  budget - left
}

// Scans as much of one object as fits the budget and the batch.
inline fn Trace.scan_part(edit self, edit objects: Store, budget: Size) -> Size {
  if budget == 0 { return 0 }
  if @unfinished.is_empty() {
    if @scanned >= @loaded { return 0 }
    @unfinished.push(Unfinished { cell: @loading[@scanned % loading_size] })
    @scanned += 1
  }

  edit part = @unfinished[@unfinished.size - 1]
  slots = objects.targets(part.cell)
  rest = slots[part.next_slot..]
  count = min(rest.size, min(budget, batch_room - @found.size))
  @found.cells[@found.size..@found.size + count].copy_from(rest[..count])
  @found.size += count
  if count < rest.size or count == budget {
    part.next_slot += u32(count)
    return count
  }

  // An object's own unit comes after its slots.
  @kept.add_object(slots.size, objects.payload(part.cell))
  objects.keep(part.cell)
  @unfinished.pop()
  if @unfinished.last() is some(next) { objects.targets(next.cell).prefetch(next.next_slot) }
  count + 1
}

inline fn Trace.load_more(edit self, objects: Store) {
  if @gray.is_empty() and @scanned >= @loaded { @found.shade(edit @marks, edit @gray) }

  // A cycle has to end on its last unit of work, so this can't be left for the next slice.
  if not @has_objects_to_scan() { @recorded.shade(edit @marks, edit @gray) }

  count = min(loading_size - (@loaded - @scanned), @gray.size)
  for offset, cell in @gray.last_items(count) {
    objects.prefetch(cell)
    @loading[(@loaded + offset) % loading_size] = cell
  }

  @loaded += count
  @gray.truncate(@gray.size - count)
}

// Empties the batch, and marks and pushes each of its objects that wasn't marked already.
fn Batch.shade(edit self, edit marks: CellSet, edit gray: List<u32>) {
  claim @size == 0

  for cells in @cells[..@size].chunks(64) {
    var unmarked: u64 = 0
    for cell in reverse cells {
      unmarked = (unmarked << 1) | u64(not marks.has(or_roots(cell)))
    }

    while unmarked != 0 {
      cell = cells[unmarked.trailing_zeros()]
      unmarked &= unmarked - 1
      if marks.add(cell) { gray.push(cell) }
    }
  }

  @size = 0
}

// An empty slot is looked up as cell 0, the roots, which are always marked. That needs no branch.
inline fn or_roots(cell: u32) -> u32 { cell * u32(cell != no_cell) }
