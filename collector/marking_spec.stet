// The terms in which each step of marking states its claims. None of this is compiled.

part of marking

// The object is marked, or will be once its batch is looked up. So this cycle will keep it.
pub spec fn Trace.has_reached(self, cell: u32) -> Bool {
  cell == no_cell or @marks.holds(cell) or @found.holds(cell) or @recorded.holds(cell)
}

pub spec fn Trace.is_queued(self, cell: u32) -> Bool {
  @gray.has(cell)
    or (any at in @scanned..@loaded { @loading[at % loading_size] == cell })
    or any part in @unfinished { part.cell == cell }
}

// Marking has reached whatever is in each slot that it won't look at again.
pub spec fn Trace.is_sound(self, objects: Store) -> Bool {
  @marks.holds(roots_cell)
    and @scanned <= @loaded <= @scanned + loading_size
    and (every cell: u32 {
      if @is_queued(cell) { @marks.holds(cell) }
    })
    and (every cell: u32 {
      if @marks.holds(cell) and not @is_queued(cell) { @has_scanned(objects, cell) }
    })
    and every part in @unfinished {
      @has_passed(objects.object(part.cell).targets, part.next_slot)
    }
}

spec fn Trace.has_scanned(self, objects: Store, cell: u32) -> Bool {
  targets = objects.object(cell).targets
  @has_passed(targets, targets.size) and objects.kept_by(cell) == objects.cycle()
}

spec fn Trace.has_passed(self, targets: [u32], count: Int) -> Bool {
  count <= targets.size and every slot in 0..count { @has_reached(targets[slot]) }
}

pub spec fn Trace.is_drained(self) -> Bool {
  @scanned >= @loaded and @gray.size + @unfinished.size + @found.size + @recorded.size == 0
}

pub spec fn Trace.is_within(self, region: SpecSet<Int>) -> Bool {
  every cell: u32 {
    if cell != no_cell and @has_reached(cell) { region.has(cell) }
  }
}

// Marking has forgotten nothing, and has only reached more by following slots.
pub spec fn Trace.follows(self, before: Trace, objects: Store) -> Bool {
  (every cell: u32 {
    if before.has_reached(cell) { @has_reached(cell) }
  })
    and (every cell: u32 {
      if before.marks.holds(cell) { @marks.holds(cell) }
    })
    and every region: SpecSet<Int> {
      if objects.is_closed(region) and before.is_within(region) { @is_within(region) }
    }
}

// No object has changed, except that some marked ones are noted as kept.
pub spec fn Trace.only_kept_marked(self, objects: Store, before: Store) -> Bool {
  objects.size() == before.size()
    and objects.cycle() == before.cycle()
    and (every object: Ref {
      if before.has_issued(object) { objects.has_issued(object) }
    })
    and (every cell: u32 { objects.object(cell) == before.object(cell) })
    and every cell: u32 {
      objects.kept_by(cell) == before.kept_by(cell)
        or (@marks.holds(cell) and objects.kept_by(cell) == objects.cycle())
    }
}

// How many references have yet to have their marks looked up.
pub spec fn Trace.waiting(self) -> Int { @found.size + @recorded.size }

// A mark is looked up by testing it, setting it, or both.
pub spec fn looked_up_at_most(count: Int) -> Bool {
  CellSet.has.calls.size <= count and CellSet.add.calls.size <= count
}
