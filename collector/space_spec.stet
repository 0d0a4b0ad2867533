// The terms in which the space states its claims, and their lemmas. None of this is compiled.

part of space

// The object's cell is in use, and hasn't been given to another.
pub spec fn Space.is_alive(self, object: Ref) -> Bool {
  @in_use.holds(object.cell) and @cells.holds(object)
}

pub spec fn Space.has_freed(self, object: Ref) -> Bool {
  @cells.has_issued(object) and not @is_alive(object)
}

pub spec fn Space.has_slot(self, object: Ref, slot: Int) -> Bool {
  @is_alive(object) and 0 <= slot < @targets(object).size
}

// The slot holds this value, which is alive too.
pub spec fn Space.slot_is(self, object: Ref, slot: Int, value: Ref?) -> Bool {
  opaque
  @has_slot(object, slot) and match value {
    some(target) => @is_alive(target) and @targets(object)[slot] == target.cell
    none => @targets(object)[slot] == no_cell
  }
}

spec fn Space.targets(self, object: Ref) -> [u32] { @cells.object(object.cell).targets }

// Each object is alive, and is the roots, or has been reached by this cycle, or else the one before
// it points to it. Marking can't miss such an object, since a write that cuts the path records it.
pub spec fn Space.protects(self, path: [Ref]) -> Bool {
  opaque

  claim if result {
    every object in path { @is_alive(object) }
  }

  every at, object in path {
    @is_alive(object)
      and (@is_anchor(object) or (at > 0 and @targets(path[at - 1]).has(object.cell)))
  }
}

spec fn Space.is_anchor(self, object: Ref) -> Bool {
  object.cell == roots_cell or (@is_marking and @trace.has_reached(object.cell))
}

// What was protected is still alive, and stays protected for as long as the cycle lasts.
pub spec fn Space.keeps_protected(self, before: Space) -> Bool {
  opaque
  every path: List<Ref> {
    if before.protects(path) {
      if @is_marking {
        @protects(path)
      } else {
        every object in path { @is_alive(object) }
      }
    }
  }
}

// An object is only freed as a cycle ends, and then it stays freed.
pub spec fn Space.frees_for_good(self, before: Space) -> Bool {
  opaque
  @finished_cycles >= before.finished_cycles
    and (every object: Ref {
      if before.has_freed(object) { @has_freed(object) }
    })
    and every object: Ref {
      if before.is_alive(object) and not @is_alive(object) {
        @has_freed(object) and @finished_cycles > before.finished_cycles
      }
    }
}

// Each object has what it had in its slots, unless it has been freed.
pub spec fn Space.keeps_slots(self, before: Space) -> Bool {
  opaque
  every object: Ref {
    every slot: Int {
      every value: Ref? {
        if before.slot_is(object, slot, value) {
          @slot_is(object, slot, value) or @has_freed(object)
        }
      }
    }
  }
}

proof fn protected_path_is_marked(space: Space, path: [Ref], count: Int) {
  require space.is_marking, space.trace.is_drained(), space.protects(path), 0 <= count <= path.size
  claim every at in 0..count { space.trace.marks.holds(path[at].cell) }

  if count > 0 { protected_path_is_marked(space, path, count - 1) }
}
