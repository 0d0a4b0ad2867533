// The terms in which each step of marking states its claims. None of this is compiled.

part of marking

// The object is marked, or will be once its batch is looked up. So this cycle will keep it.
pub spec fn Trace.has_reached(self, cell: u32) -> Bool {
  cell == no_cell or @marks.holds(cell) or @discovered.holds(cell) or @recorded.holds(cell)
}

pub spec fn Trace.is_queued(self, cell: u32) -> Bool {
  @gray.has(cell)
    or (any at in @scanned..@loaded { @loading[at % loading_size] == cell })
    or any part in @unfinished { part.cell == cell }
}

// Marking has reached whatever is in each slot that it won't look at again.
pub spec fn Trace.is_sound(self, objects: Store) -> Bool {
  @marks.holds(roots_cell)
    and not @marks.holds(no_cell)
    and @scanned <= @loaded <= @scanned + loading_size
    and (every cell: u32 {
      if @is_queued(cell) { @marks.holds(cell) }
    })
    and (every cell: u32 {
      if @marks.holds(cell) and not @is_queued(cell) { @has_scanned(objects, cell) }
    })
    and every part in @unfinished {
      @has_passed(objects.object(part.cell).targets, part.next_slot)
    }
}

spec fn Trace.has_scanned(self, objects: Store, cell: u32) -> Bool {
  targets = objects.object(cell).targets
  @has_passed(targets, targets.size) and objects.kept_by(cell) == objects.cycle()
}

spec fn Trace.has_passed(self, targets: [u32], count: Int) -> Bool {
  count <= targets.size and every slot in 0..count { @has_reached(targets[slot]) }
}

pub spec fn Trace.is_drained(self) -> Bool {
  @scanned >= @loaded and @gray.size + @unfinished.size + @discovered.size + @recorded.size == 0
}

pub spec fn Trace.is_within(self, region: SpecSet<Int>) -> Bool {
  every cell: u32 {
    if cell != no_cell and @has_reached(cell) { region.has(cell) }
  }
}

// Marking has forgotten nothing, and has only reached more by following slots.
pub spec fn Trace.follows(self, before: Trace, objects: Store) -> Bool {
  (every cell: u32 {
    if before.has_reached(cell) { @has_reached(cell) }
  })
    and (every cell: u32 {
      if before.marks.holds(cell) { @marks.holds(cell) }
    })
    and every region: SpecSet<Int> {
      if objects.is_closed(region) and before.is_within(region) { @is_within(region) }
    }
}

// No object has changed, except that some marked ones are noted as kept.
pub spec fn Trace.only_kept_marked(self, objects: Store, before: Store) -> Bool {
  objects.size() == before.size()
    and objects.cycle() == before.cycle()
    and objects.weighs_the_same_as(before)
    and (every object: Ref {
      if before.has_issued(object) { objects.has_issued(object) }
    })
    and (every cell: u32 { objects.object(cell) == before.object(cell) })
    and every cell: u32 {
      objects.kept_by(cell) == before.kept_by(cell)
        or (@marks.holds(cell) and objects.kept_by(cell) == objects.cycle())
    }
}

// The weight of the objects that are marked, and are in no queue any more.
pub spec fn Trace.finished_weight(self, weights: Weights) -> Int {
  @marks.weight(weights)
    - weights.sum(@gray)
    - ring_sum(@loading, @scanned, @loaded, weights)
    - @unfinished.sum(part => weights.at(part.cell))
}

// How many objects and slots marking has got past. This only reads the marks and the queues, and
// none of the code's own counts.
pub spec fn Trace.progress(self, work: Weights) -> Int {
  @finished_weight(work) + @unfinished.sum(part => Int(part.next_slot))
}

// Marking has got past exactly this many more, and `kept` has counted the objects among them.
pub spec fn Trace.has_advanced(self, before: Trace, units: Int, objects: Store) -> Bool {
  (work, bytes) = (objects.work(), objects.bytes())
  @progress(work) == before.progress(work) + units
    and @kept.work - before.kept.work == @finished_weight(work) - before.finished_weight(work)
    and @kept.bytes - before.kept.bytes == @finished_weight(bytes) - before.finished_weight(bytes)
}

pub proof fn only_marked_work_is_done(marking: Trace, objects: Store) {
  require marking.is_sound(objects)
  claim marking.progress(objects.work()) <= marking.marks.weight(objects.work())
}

pub proof fn unmarked_cell_weighs_nothing(
  marking: Trace,
  objects: Store,
  old_weights: Weights,
  weights: Weights,
  cell: u32,
) {
  require marking.is_sound(objects), not marking.marks.holds(cell)
  require every other: u32 { other == cell or weights.at(other) == old_weights.at(other) }
  claim marking.finished_weight(weights) == marking.finished_weight(old_weights)
}

spec fn ring_sum(ring: [u32; loading_size], from: Int, to: Int, weights: Weights) -> Int {
  decreases max(to - from, 0)
  claim result >= 0

  if to <= max(from, 0) { return 0 }
  ring_sum(ring, from, to - 1, weights) + weights.at(ring[(to - 1) % loading_size])
}

proof fn ring_loses_first(ring: [u32; loading_size], from: Int, to: Int, weights: Weights) {
  require 0 <= from < to
  claim ring_sum(ring, from, to, weights)
    == weights.at(ring[from % loading_size]) + ring_sum(ring, from + 1, to, weights)

  if from + 1 < to { ring_loses_first(ring, from, to - 1, weights) }
}

proof fn rings_agree(
  one: [u32; loading_size],
  other: [u32; loading_size],
  from: Int,
  to: Int,
  weights: Weights,
) {
  require 0 <= from <= to,
    every at in from..to { one[at % loading_size] == other[at % loading_size] }
  claim ring_sum(one, from, to, weights) == ring_sum(other, from, to, weights)

  if from < to { rings_agree(one, other, from, to - 1, weights) }
}

// How many references have yet to have their marks looked up.
pub spec fn Trace.batched(self) -> Int { @discovered.size + @recorded.size }

// A mark is looked up by testing it, setting it, or both.
pub spec fn looked_up_at_most(count: Int) -> Bool {
  CellSet.has.calls.size <= count and CellSet.add.calls.size <= count
}

// The next round of a slice will do some work, unless none is left.
spec fn Trace.is_ready(self) -> Bool { @scanned < @loaded or @unfinished.size > 0 or @is_drained() }
