// The simulated heap: a table of cells, each of which holds one object or is free. This module
// knows how to mark it in slices, and leaves it to its caller to say when, and who pays.
//
// Marking has one unit of work for each object, and one for each of its slots. There's no sweep:
// when marking ends, the marks become the set of cells in use, and any other cell can be reused.

part space_spec

import ./cell_set { CellSet }
import ./marking { Trace, roots_cell }
import ./problem { Problem }
import ./store { Count, Ref, Store, Totals, inline_slots, last_noted_cycle, no_cell }

// At this rate, the arrays that are allocated during one pass over the boxes take less real memory
// than the boxes do.
const slots_per_tidied_box = 8

// An array that fits in a freed one's place takes no more memory, and the boxes that tidying gives
// back would mostly be needed again. So only one such array in this many tidies.
const arrays_per_tidy = 16

pub type Space {
  cells: Store,
  in_use: CellSet,
  // How many boxes this pass of `release_dead_arrays` has yet to look at.
  left_to_tidy: Size = 0,
  arrays_since_tidy: Size = 0,
  trace: Trace,
  pub readonly finished_cycles: Size = 0,
  pub readonly is_marking: Bool = false,
  // All the objects in use, whether or not they're reachable.
  pub readonly used: Totals = Totals {},
  // The bytes in use just before the latest cycle freed its garbage.
  pub readonly last_peak: Int = 0,
}
  claim @in_use.holds(roots_cell)
  claim every cell: u32 {
    if @in_use.holds(cell) { cell < @cells.size() }
  }

  // No object in use points to one that was freed.
  claim @cells.is_closed(@in_use.members())
  claim if @is_marking {
    @trace.is_sound(@cells) and @trace.is_within(@in_use.members())
  } else {
    @trace.is_drained()
  }

  // A header only says that its object is alive if it's in use. It always says so if it is, until
  // the cycles outnumber its bits.
  claim every cell: u32 {
    if cell < @cells.size() and @cells.kept_by(cell) >= @finished_cycles { @in_use.holds(cell) }
  }
  claim every cell: u32 {
    if @in_use.holds(cell) {
      @cells.kept_by(cell) >= min(@finished_cycles, last_noted_cycle)
    }
  }
  claim every cell: u32 {
    if cell < @cells.size() and @cells.kept_by(cell) > @finished_cycles {
      @is_marking and @trace.marks.holds(cell)
    }
  }
  claim @cells.cycle() == min(@finished_cycles + Int(@is_marking), last_noted_cycle)

  // The totals are those of the objects themselves, though no sweep adds them up.
  claim @used.work == @in_use.weight(@cells.work())
  claim @used.bytes == @live_bytes()
  claim if @is_marking { @trace.kept.work == @trace.finished_weight(@cells.work()) }
  claim if @is_marking { @trace.kept.bytes == @trace.finished_weight(@cells.bytes()) }
  claim every pub method except [mark] {
    if old @is_marking { @work_left() == (old self).work_left() }
  }
  claim every pub method except [allocate] {
    @finished_cycles > old @finished_cycles or @used == old @used
  }
  claim every pub method { @keeps_protected(old self) and @frees_for_good(old self) }
  claim every pub method except [set, copy_slots] {
    @keeps_slots(old self) and @frees_garbage(old self)
  }

  // Nothing is scanned outside a slice, and only a slice or a write looks up a batch.
  claim every pub method except [mark] { Trace.scan never called }
  claim every pub method except [mark, set] { marking.Batch.shade never called }

// The space starts with one object, whose slots are the roots.
pub fn Space.new(root_slots: Count) -> Space {
  var cells = Store.new(), in_use = CellSet.new(), first_trace = Trace.new(), used = Totals {}
  _ = cells.put(roots_cell, root_slots, 0)
  in_use.make_room(roots_cell)
  first_trace.marks.make_room(roots_cell)
  _ = in_use.add(roots_cell)
  used.add_object(root_slots, 0)
  Space { cells, in_use, trace: first_trace, used }
}

pub fn Space.roots(self) -> Ref {
  claim @is_alive(result) and result.cell == roots_cell

  @cells.ref_to(roots_cell)
}

pub fn Space.roots_bytes(self) -> Int { store.object_bytes(@cells.targets(roots_cell).size, 0) }

// Payloads take no real memory, so nothing else keeps the heap's size within a Size.
pub fn Space.has_room_for(self, bytes: Size) -> Bool { Size.of(@used.bytes + bytes) is not none }

pub fn Space.allocate(edit self, slots: Count, payload: Count) -> Ref fails Problem {
  claim if fails { fails :full and @has_no_free_cell() } else { not (old self).is_alive(result) }
  claim every object: Ref {
    @is_alive(object) == ((old self).is_alive(object) or (succeeds and object == result))
  }

  claim if succeeds and @is_marking { @protects([result]) }
  claim @used.bytes == old @used.bytes + if succeeds { 16 + 8 * slots + payload } else { 0 }
  claim @used.work >= old @used.work
  claim if succeeds {
    @targets(result).size == slots and every slot in 0..slots { @slot_is(result, slot, none) }
  }

  lowest_free = @in_use.first_absent()
  if lowest_free == no_cell { fail :full }

  cell = u32(lowest_free)
  if slots > inline_slots {
    @arrays_since_tidy += 1
    if slots > @cells.boxed_slots(cell) or @arrays_since_tidy >= arrays_per_tidy {
      @release_dead_arrays(slots)
    }
  }

  object = @occupy(cell, slots, payload)
  proof new_object_keeps_no_garbage(old self, self, cell)
  object
}

inline fn Space.occupy(edit self, cell: u32, slots: Count, payload: Count) -> Ref {
  proved require cell != no_cell and not @in_use.holds(cell)
  claim @only_added(old self, cell)
  claim result.cell == cell and @is_alive(result) and not (old @cells).has_issued(result)
  claim @targets(result).size == slots
  claim @used.bytes == old @used.bytes + 16 + 8 * slots + payload
  claim @used.work >= old @used.work
  claim if @is_marking { @work_left() == (old self).work_left() }

  object = @cells.put(cell, slots, payload)
  proof freed_cell_weighs_nothing(@in_use, @trace, old @cells, @cells, cell)
  @in_use.make_room(cell)
  @trace.marks.make_room(cell)
  _ = @in_use.add(cell)
  @used.add_object(slots, payload)

  // A new object survives without being scanned, since `set` marks whatever is stored in it.
  if @is_marking {
    _ = @trace.marks.add(cell)
    @trace.kept.add_object(slots, payload)
  }

  object
}

// With no sweep, a freed array would keep its real memory until its cell was reused, which might be
// never. So allocating an array looks through the next few boxes, in proportion to its own size,
// and stops sooner if they give back as much as it takes.
fn Space.release_dead_arrays(edit self, slots: Count) {
  claim if @is_marking { @work_left() == (old self).work_left() }
  claim every cell: u32 {
    if @in_use.holds(cell) { @cells.object(cell) == (old @cells).object(cell) }
  }

  claim every object: Ref {
    if (old @cells).has_issued(object) { @cells.has_issued(object) }
  }

  @arrays_since_tidy = 0
  var wanted: Int = slots
  for _ in 0..@cells.box_count() {
    invariant if @is_marking { @work_left() == (old self).work_left() }

    // A pass goes from the last box to the first, so that new boxes can't keep it from ending.
    if not 0 < @left_to_tidy <= @cells.box_count() { @left_to_tidy = @cells.box_count() }
    @left_to_tidy -= 1
    cell = @cells.owner_of_box(@left_to_tidy)
    if not @in_use.has(cell) {
      spec before = @cells
      wanted -= @cells.release(cell)
      proof freed_cell_weighs_nothing(@in_use, @trace, before, @cells, cell)
    }

    wanted -= slots_per_tidied_box
    if wanted <= 0 { return }
  }
}

pub inline fn Space.has(self, object: Ref) -> Bool {
  claim result == @is_alive(object)

  if @cells.is_known_to_outlive(object, @finished_cycles) { return true }
  @in_use.has(object.cell) and @cells.ref_to(object.cell) == object
}

pub inline fn Space.slot_count(self, object: Ref) -> Count fails Problem {
  claim if @is_alive(object) { succeeds and result == @targets(object).size } else { fails :freed }

  @live_targets(object).size
}

inline fn Space.live_targets(self, object: Ref) -> [u32] fails Problem {
  claim never panics
  claim if @is_alive(object) { succeeds and result == @targets(object) } else { fails :freed }

  if not @has(object) { fail :freed }
  @cells.targets(object.cell)
}

pub inline fn Space.get(self, object: Ref, slot: Int) -> Ref? fails Problem {
  claim succeeds == @has_slot(object, slot)
  claim if succeeds { @slot_is(object, slot, result) }

  if slot < 0 { fail :no_such_slot }
  target = @live_targets(object).get(slot) else fail :no_such_slot
  if target == no_cell { none } else { @cells.ref_to(target) }
}

pub inline fn Space.set(edit self, object: Ref, slot: Int, value: Ref?) fails Problem {
  claim succeeds
    == ((old self).has_slot(object, slot)
      and if value is some(target) { (old self).is_alive(target) })
  claim if succeeds { @slot_is(object, slot, value) } else { identical(self, old self) }
  claim every other: Ref { @is_alive(other) == (old self).is_alive(other) }
  claim every other: Ref {
    every at: Int {
      every held: Ref? {
        if (other != object or at != slot) and (old self).slot_is(other, at, held) {
          @slot_is(other, at, held)
        }
      }
    }
  }

  // During a cycle, it records both the overwritten reference and the stored one.
  claim every target: Ref {
    if succeeds and @is_marking and ((old self).slot_is(object, slot, target) or value == target) {
      @protects([target])
    }
  }

  // It keeps no garbage that it isn't given.
  claim every garbage: List<Ref> {
    if (old self).has_cut_off(garbage)
        and every other in garbage { other != object and value != other } {
      @has_cut_off(garbage)
    }
  }

  // That looks up the marks of the last 32 writes at most. The other two lookups aren't of marks,
  // but of whether its arguments are in use.
  claim CellSet.add.calls.size <= 64 and CellSet.has.calls.size <= 64 + 2

  if not 0 <= slot < @slot_count(object) { fail :no_such_slot }
  if value is some(target) and not @has(target) { fail :freed }

  stored = value?.cell else no_cell
  overwritten = @cells.replace_target(object.cell, slot, stored)

  // Keeping the old object keeps the snapshot, as the slot may have been marking's only way to it.
  // The snapshot alone would miss a stored object that only the caller's own variables led to when
  // the cycle started, and freeing that would leave this slot dangling.
  if @is_marking { @trace.record(overwritten, stored) }
}

pub fn Space.copy_slots(edit self, source: Ref, from: Int, target: Ref, to: Int, count: Int)
    fails Problem {
  claim if (old self).is_alive(source) and (old self).is_alive(target) {
    if (old self).has_run(source, from, count) and (old self).has_run(target, to, count) {
      succeeds
    } else {
      fails :no_such_slot
    }
  } else {
    fails :freed
  }

  claim if fails { identical(self, old self) }
  claim every other: Ref { @is_alive(other) == (old self).is_alive(other) }
  claim every other: Ref { @targets(other).size == (old self).targets(other).size }

  // The target's run holds what the source's did, and every other slot what it held itself.
  claim every at: Int {
    every held: Ref? {
      if succeeds and to <= at < to + count and (old self).slot_is(source, from + at - to, held) {
        @slot_is(target, at, held)
      }
    }
  }

  claim every other: Ref {
    every at: Int {
      every held: Ref? {
        if (other != target or not to <= at < to + count) and (old self).slot_is(other, at, held) {
          @slot_is(other, at, held)
        }
      }
    }
  }

  // During a cycle, it records what both runs held.
  claim every offset in 0..count {
    every held: Ref {
      if succeeds
          and @is_marking
          and ((old self).slot_is(source, from + offset, held)
            or (old self).slot_is(target, to + offset, held)) {
        @protects([held])
      }
    }
  }

  // It keeps no garbage, unless it's given some.
  claim every garbage: List<Ref> {
    if (old self).has_cut_off(garbage)
        and every other in garbage { other != source and other != target } {
      @has_cut_off(garbage)
    }
  }

  // That looks up a mark for each of their slots. As in `set`, two more lookups aren't of marks.
  claim CellSet.add.calls.size <= 2 * max(count, 0)
    and CellSet.has.calls.size <= 2 * max(count, 0) + 2

  (source_slots, target_slots) = (@slot_count(source), @slot_count(target))
  if from < 0 or to < 0 or count < 0 or count > source_slots - from or count > target_slots - to {
    fail :no_such_slot
  }

  // Like `set`, and for the same reasons, it keeps both what it overwrites and what it stores.
  if @is_marking {
    @trace.record_run(@cells.targets(target.cell)[to..to + count])
    @trace.record_run(@cells.targets(source.cell)[from..from + count])
  }

  @cells.copy_targets(source.cell, from, target.cell, to, count)
}

pub fn Space.start_marking(edit self) {
  require not @is_marking
  claim @is_marking and @work_left() == @used.work and @used.work > 0
  claim every object: Ref { @is_alive(object) == (old self).is_alive(object) }

  proof cell_set.member_weighs_no_more(@in_use, @cells.work(), roots_cell)
  @is_marking = true
  @cells.start_cycle(@finished_cycles + 1)
  @trace.restart()
}

// Marks for at most `budget` units, and returns how many it used. If that completes the marking, it
// also frees every object that wasn't marked.
pub fn Space.mark(edit self, budget: Size) -> Size {
  require @is_marking
  claim result <= budget
  claim if @is_marking { result == budget }
  claim if @is_marking { @work_left() == (old self).work_left() - result }
  claim @finished_cycles == old @finished_cycles + Int(not @is_marking)
  claim @used.bytes <= old @used.bytes and if not @is_marking { @last_peak == old @used.bytes }
  claim every object: Ref {
    if @is_marking { @is_alive(object) == (old self).is_alive(object) }
  }

  // Even a cycle's last slice is one scan, and reports all that it did.
  claim Trace.scan.calls.size == 1 and last Trace.scan returned done and result == done

  // It looks up a mark for each unit of its work at most, and 320 that earlier calls left.
  claim marking.looked_up_at_most(result + 320)

  work = @trace.scan(edit @cells, budget)
  prove @keeps_protected(old self)
  if @trace.is_complete() {
    prove every path: List<Ref> {
      if @protects(path) {
        every object in path { @trace.marks.holds(object.cell) }
      }
    } by {
      protected_path_is_marked(self, path, path.size)
    }

    proof cell_set.subset_weighs_no_more(@trace.marks, @in_use, @cells.bytes())
    swap(edit @in_use, edit @trace.marks)
    @last_peak = @used.bytes
    @used = @trace.kept
    @finished_cycles += 1
    @is_marking = false
  }

  work
}
