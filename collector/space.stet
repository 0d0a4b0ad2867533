// The simulated heap: a table of cells, each of which holds one object or is free. This module
// knows how to mark it in slices, and leaves it to its caller to say when, and who pays.
//
// Marking has one unit of work for each object, and one for each of its slots. There's no sweep:
// when marking ends, the marks become the set of cells in use, and any other cell can be reused.

import ./cell_set { CellSet }
import ./marking { Trace, roots_cell }
import ./store { Count, Ref, Store, Totals, cell_of, inline_slots, last_noted_cycle, no_cell }

// At this rate, the arrays that are allocated during one pass over the boxes take less real memory
// than the boxes do.
const slots_per_tidied_box = 8

pub type Problem = freed | no_such_slot | full

pub Problem is Shown {
  fn text(self) -> Text {
    match self {
      :freed => "the object has been freed"
      :no_such_slot => "the object has no such slot"
      :full => "the heap can't hold more than 2^32 - 1 objects or 2^56 bytes"
    }
  }
}

pub type Space {
  cells: Store,
  in_use: CellSet,
  next_to_tidy: Size = 0,
  trace: Trace,
  finished_cycles: Size = 0,
  pub readonly is_marking: Bool = false,
  // All the objects in use, whether or not they're reachable.
  pub readonly used: Totals = Totals {},
  // The bytes in use just before the latest cycle freed its garbage.
  pub readonly last_peak: Int = 0,
}
  claim @in_use.holds(roots_cell)
  claim every cell: u32 {
    if @in_use.holds(cell) { cell < @cells.size() }
  }

  // No object in use points to one that was freed.
  claim @cells.is_closed(@in_use.members())
  claim if @is_marking {
    @trace.is_sound(@cells) and @trace.is_within(@in_use.members())
  } else {
    @trace.is_complete()
  }

  // A header only says that its object is alive if it's in use. It always says so if it is, until
  // the cycles outnumber its bits.
  claim every cell: u32 {
    if cell < @cells.size() and @cells.kept_by(cell) >= @finished_cycles { @in_use.holds(cell) }
  }
  claim every cell: u32 {
    if @in_use.holds(cell) {
      @cells.kept_by(cell) >= min(@finished_cycles, last_noted_cycle)
    }
  }
  claim every cell: u32 {
    if cell < @cells.size() and @cells.kept_by(cell) > @finished_cycles {
      @is_marking and @trace.marks.holds(cell)
    }
  }
  claim @cells.cycle() == min(@finished_cycles + Int(@is_marking), last_noted_cycle)

// The object's cell is in use, and hasn't been given to another.
pub spec fn Space.is_alive(self, object: Ref) -> Bool {
  @in_use.holds(cell_of(object)) and @cells.holds(object)
}

pub spec fn Space.has_slot(self, object: Ref, slot: Int) -> Bool {
  @is_alive(object) and 0 <= slot < @targets(object).size
}

// The slot holds this value, which is alive too.
pub spec fn Space.slot_is(self, object: Ref, slot: Int, value: Ref?) -> Bool {
  @has_slot(object, slot) and match value {
    some(target) => @is_alive(target) and @targets(object)[slot] == cell_of(target)
    none => @targets(object)[slot] == no_cell
  }
}

spec fn Space.targets(self, object: Ref) -> [u32] { @cells.object(cell_of(object)).targets }

// The space starts with one object, whose slots are the roots.
pub fn Space.new(root_slots: Count) -> Space {
  var cells = Store.new(), in_use = CellSet.new(), first_trace = Trace.new(), used = Totals {}
  _ = cells.put(roots_cell, root_slots, 0)
  in_use.make_room(roots_cell)
  first_trace.marks.make_room(roots_cell)
  _ = in_use.add(roots_cell)
  used.add_object(root_slots, 0)
  Space { cells, in_use, trace: first_trace, used }
}

pub fn Space.roots(self) -> Ref { @cells.ref_to(roots_cell) }

// Payloads take no real memory, so nothing else keeps the heap's size within a Size.
pub fn Space.has_room_for(self, bytes: Size) -> Bool { Size.of(@used.bytes + bytes) is not none }

pub fn Space.allocate(edit self, slots: Count, payload: Count) -> Ref fails Problem {
  lowest_free = @in_use.first_absent()
  if lowest_free == no_cell { fail :full }

  cell = u32(lowest_free)
  if slots > inline_slots and slots > @cells.boxed_slots(cell) { @release_dead_arrays(slots) }

  @in_use.make_room(cell)
  @trace.marks.make_room(cell)
  _ = @in_use.add(cell)
  @used.add_object(slots, payload)

  // A new object survives without being scanned, since `set` marks whatever is stored in it.
  if @is_marking {
    _ = @trace.marks.add(cell)
    @trace.kept.add_object(slots, payload)
  }

  @cells.put(cell, slots, payload)
}

// With no sweep, a freed array would keep its real memory until its cell was reused, which might be
// never. So allocating an array looks through the next few boxes, in proportion to its own size,
// and stops sooner if they give back as much as it takes.
fn Space.release_dead_arrays(edit self, slots: Count) {
  var wanted: Int = slots
  for _ in 0..@cells.box_count() {
    if @next_to_tidy >= @cells.box_count() { @next_to_tidy = 0 }
    cell = @cells.owner_of_box(@next_to_tidy)
    if @in_use.has(cell) { @next_to_tidy += 1 } else { wanted -= @cells.release(cell) }
    wanted -= slots_per_tidied_box
    if wanted <= 0 { return }
  }
}

pub inline fn Space.has(self, object: Ref) -> Bool {
  claim result == @is_alive(object)

  if @cells.is_known_to_outlive(object, @finished_cycles) { return true }
  @in_use.has(cell_of(object)) and @cells.ref_to(cell_of(object)) == object
}

pub inline fn Space.slot_count(self, object: Ref) -> Count fails Problem {
  claim if @is_alive(object) { succeeds and result == @targets(object).size } else { fails :freed }

  if not @has(object) { fail :freed }
  @cells.targets(cell_of(object)).size
}

pub inline fn Space.get(self, object: Ref, slot: Int) -> Ref? fails Problem {
  claim succeeds == @has_slot(object, slot)
  claim if succeeds { @slot_is(object, slot, result) }

  if not 0 <= slot < @slot_count(object) { fail :no_such_slot }
  target = @cells.targets(cell_of(object))[slot]
  if target == no_cell { none } else { @cells.ref_to(target) }
}

pub inline fn Space.set(edit self, object: Ref, slot: Int, value: Ref?) fails Problem {
  if not 0 <= slot < @slot_count(object) { fail :no_such_slot }
  if value is some(target) and not @has(target) { fail :freed }

  stored = value.map(cell_of) else no_cell
  overwritten = @cells.replace_target(cell_of(object), slot, stored)

  // Keeping the old object keeps the snapshot, as the slot may have been marking's only way to it.
  // The snapshot alone would miss a stored object that only the caller's own variables led to when
  // the cycle started, and freeing that would leave this slot dangling.
  if @is_marking { @trace.record(overwritten, stored) }
}

pub fn Space.start_marking(edit self) {
  require not @is_marking

  @is_marking = true
  @cells.start_cycle(@finished_cycles + 1)
  @trace.restart()
}

// Marks for at most `budget` units, and returns how many it used. If that completes the marking, it
// also frees every object that wasn't marked.
pub fn Space.mark(edit self, budget: Size) -> Size {
  require @is_marking
  claim result <= budget
  claim if @is_marking { result == budget }

  work = @trace.scan(edit @cells, budget)
  if @trace.is_complete() {
    swap(edit @in_use, edit @trace.marks)
    @last_peak = @used.bytes
    @used = @trace.kept
    @finished_cycles += 1
    @is_marking = false
  }

  work
}
