// The terms in which the space states its claims, and their lemmas. None of this is compiled.

part of space

// The object's cell is in use, and hasn't been given to another.
pub spec fn Space.is_alive(self, object: Ref) -> Bool {
  @in_use.holds(object.cell) and @cells.holds(object)
}

pub spec fn Space.has_freed(self, object: Ref) -> Bool {
  @cells.has_issued(object) and not @is_alive(object)
}

// The bytes of all the live objects, each taken from its own slots and payload.
pub spec fn Space.live_bytes(self) -> Int { @in_use.weight(@cells.bytes()) }

pub spec fn Space.has_no_free_cell(self) -> Bool {
  opaque
  every cell in 0..0xffff_ffff { @in_use.holds(cell) }
}

pub spec fn Space.has_slot(self, object: Ref, slot: Int) -> Bool {
  @is_alive(object) and 0 <= slot < @targets(object).size
}

pub spec fn Space.has_run(self, object: Ref, first: Int, count: Int) -> Bool {
  first >= 0 and count >= 0 and first + count <= @targets(object).size
}

// The slot holds this value, which is alive too.
pub spec fn Space.slot_is(self, object: Ref, slot: Int, value: Ref?) -> Bool {
  opaque
  @has_slot(object, slot) and match value {
    some(target) => @is_alive(target) and @targets(object)[slot] == target.cell
    none => @targets(object)[slot] == no_cell
  }
}

spec fn Space.targets(self, object: Ref) -> [u32] { @cells.object(object.cell).targets }

// Each object is alive, and is the roots, or has been reached by this cycle, or else the one before
// it points to it. Marking can't miss such an object, since a write that cuts the path records it.
pub spec fn Space.protects(self, path: [Ref]) -> Bool {
  opaque

  claim if result {
    every object in path { @is_alive(object) }
  }

  every at, object in path {
    @is_alive(object)
      and (@is_anchor(object) or (at > 0 and @targets(path[at - 1]).has(object.cell)))
  }
}

spec fn Space.is_anchor(self, object: Ref) -> Bool {
  object.cell == roots_cell or (@is_marking and @trace.has_reached(object.cell))
}

// What was protected is still alive, and stays protected for as long as the cycle lasts.
pub spec fn Space.keeps_protected(self, before: Space) -> Bool {
  opaque
  every path: List<Ref> {
    if before.protects(path) {
      if @is_marking {
        @protects(path)
      } else {
        every object in path { @is_alive(object) }
      }
    }
  }
}

// An object is only freed as a cycle ends, and then it stays freed.
pub spec fn Space.frees_for_good(self, before: Space) -> Bool {
  opaque
  @finished_cycles >= before.finished_cycles
    and (every object: Ref {
      if before.has_freed(object) { @has_freed(object) }
    })
    and every object: Ref {
      if before.is_alive(object) and not @is_alive(object) {
        @has_freed(object) and @finished_cycles > before.finished_cycles
      }
    }
}

// Each object has what it had in its slots, unless it has been freed.
pub spec fn Space.keeps_slots(self, before: Space) -> Bool {
  opaque
  every object: Ref {
    every slot: Int {
      every value: Ref? {
        if before.slot_is(object, slot, value) {
          @slot_is(object, slot, value) or @has_freed(object)
        }
      }
    }
  }
}

// The cells of all the objects in use, except for these.
spec fn Space.all_but(self, garbage: [Ref]) -> SpecSet<Int> {
  opaque

  claim every cell: u32 {
    result.has(cell) == (@in_use.holds(cell) and not @is_among(garbage, cell))
  }

  @in_use.members().filter(cell => not @is_among(garbage, cell))
}

spec fn Space.is_among(self, objects: [Ref], cell: Int) -> Bool {
  any object in objects { object.cell == cell and @is_alive(object) }
}

// Nothing else points to any of these objects, and marking hasn't reached them.
pub spec fn Space.has_cut_off(self, garbage: [Ref]) -> Bool {
  opaque
  rest = @all_but(garbage)
  (every object in garbage { @is_alive(object) })
    and rest.has(roots_cell)
    and @cells.is_closed(rest)
    and if @is_marking { @trace.is_within(rest) }
}

// What was cut off stays so, until the end of a cycle frees it.
pub spec fn Space.frees_garbage(self, before: Space) -> Bool {
  opaque
  every garbage: List<Ref> {
    if before.has_cut_off(garbage) {
      if @finished_cycles == before.finished_cycles {
        @has_cut_off(garbage)
      } else {
        every object in garbage { @has_freed(object) }
      }
    }
  }
}

// A cell that was free now holds an object with empty slots, and no other object has changed.
spec fn Space.only_added(self, before: Space, cell: u32) -> Bool {
  @finished_cycles == before.finished_cycles
    and @is_marking == before.is_marking
    and not before.in_use.holds(cell)
    and (every target in @cells.object(cell).targets { target == no_cell })
    and (every other: u32 {
      @in_use.holds(other) == (other == cell or before.in_use.holds(other))
    })
    and (every other: u32 {
      if before.in_use.holds(other) { @cells.object(other) == before.cells.object(other) }
    })
    and (every object: Ref {
      if before.cells.has_issued(object) { @cells.has_issued(object) }
    })
    and every other: u32 {
      if @is_marking {
        @trace.has_reached(other) == (other == cell or before.trace.has_reached(other))
      }
    }
}

// A new object points to nothing, so it leads to no garbage.
proof fn new_object_keeps_no_garbage(before: Space, space: Space, cell: u32) {
  require space.only_added(before, cell)
  claim space.frees_garbage(before)

  prove every garbage: List<Ref> {
    if before.has_cut_off(garbage) { space.has_cut_off(garbage) }
  } by {
    prove every object in garbage { object.cell != cell and space.is_alive(object) }
    prove every other: u32 {
      space.all_but(garbage).has(other) == (other == cell or before.all_but(garbage).has(other))
    }
  }
}

// This says the same in terms of slots, when no cycle is under way.
pub proof fn unreferenced_is_cut_off(space: Space, garbage: [Ref]) {
  require not space.is_marking
  require every object in garbage { space.is_alive(object) and object != space.roots() }
  require every holder: Ref {
    every slot: Int {
      every object in garbage {
        if space.slot_is(holder, slot, object) { garbage.has(holder) }
      }
    }
  }

  claim space.has_cut_off(garbage)

  rest = space.all_but(garbage)
  prove every cell: u32 {
    if rest.has(cell) {
      every target in space.cells.object(cell).targets { target == no_cell or rest.has(target) }
    }
  } by {
    holder = space.cells.ref_to(cell)
    prove space.is_alive(holder) and not garbage.has(holder)
    prove every slot, target in space.cells.object(cell).targets {
      every object in garbage {
        not space.slot_is(holder, slot, object) and object.cell != target
      }
    }
  }
}

// The most work that this cycle could still take, if every object in use turned out to be
// reachable.
pub spec fn Space.work_left(self) -> Int {
  opaque
  @used.work - @trace.progress(@cells.work())
}

pub proof fn work_left_is_not_negative(space: Space) {
  require space.is_marking
  claim space.work_left() >= 0

  cell_set.subset_weighs_no_more(space.trace.marks, space.in_use, space.cells.work())
  marking.only_marked_work_is_done(space.trace, space.cells)
}

pub proof fn size_is_not_negative(space: Space) { claim space.used.bytes >= 0 }

proof fn protected_path_is_marked(space: Space, path: [Ref], count: Int) {
  require space.is_marking, space.trace.is_drained(), space.protects(path), 0 <= count <= path.size
  claim every at in 0..count { space.trace.marks.holds(path[at].cell) }

  if count > 0 { protected_path_is_marked(space, path, count - 1) }
}

// What's done to a cell that isn't in use changes no total.
proof fn freed_cell_weighs_nothing(
  in_use: CellSet,
  cycle: Trace,
  before: Store,
  cells: Store,
  cell: u32,
) {
  require not in_use.holds(cell), cells.differs_only_at(before, cell)
  claim in_use.weight(cells.work()) == in_use.weight(before.work())
  claim in_use.weight(cells.bytes()) == in_use.weight(before.bytes())
  claim if cycle.is_sound(before) and not cycle.marks.holds(cell) {
    cycle.finished_weight(cells.work()) == cycle.finished_weight(before.work())
      and cycle.finished_weight(cells.bytes()) == cycle.finished_weight(before.bytes())
  } by {
    marking.unmarked_cell_weighs_nothing(cycle, before, before.work(), cells.work(), cell)
    marking.unmarked_cell_weighs_nothing(cycle, before, before.bytes(), cells.bytes(), cell)
  }

  cell_set.one_share_changes(in_use, before.work(), in_use, cells.work(), cell)
  cell_set.one_share_changes(in_use, before.bytes(), in_use, cells.bytes(), cell)
}
