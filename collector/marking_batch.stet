// References whose marks have yet to be looked up.

part of marking

// References are gathered until there are this many, and then their marks are looked up together.
const batch_size = 64
const batch_room = 256

type Batch { cells: [u32; batch_room] = [no_cell; batch_room], size: Size = 0 }
  where size <= batch_room

spec fn Batch.holds(self, cell: u32) -> Bool { @cells[..@size].has(cell) }

inline fn Batch.extend(edit self, cells: [u32]) {
  claim @size == old @size + cells.size
  claim every cell: u32 { @holds(cell) == ((old self).holds(cell) or cells.has(cell)) }

  @cells[@size..@size + cells.size].copy_from(cells)
  @size += cells.size
  prove @cells[..@size] == (old @cells)[..old @size] + cells
}

// Empties the batch, and marks and pushes each of its objects that wasn't marked already.
fn Batch.shade(edit self, edit marks: CellSet, edit gray: List<u32>) {
  proved require marks.holds(roots_cell)
  claim @size == 0
  claim looked_up_at_most(old @size)
  claim every cell: u32 {
    marks.holds(cell) == ((old marks).holds(cell) or (cell != no_cell and (old self).holds(cell)))
  }

  claim has_pushed_new_marks(marks, gray, old marks, old gray)

  shade_all(@cells[..@size], edit marks, edit gray)
  @size = 0
}

inline fn shade_all(cells: [u32], edit marks: CellSet, edit gray: List<u32>) {
  proved require marks.holds(roots_cell)
  claim looked_up_at_most(cells.size)
  claim every cell: u32 {
    marks.holds(cell) == ((old marks).holds(cell) or (cell != no_cell and cells.has(cell)))
  }

  claim has_pushed_new_marks(marks, gray, old marks, old gray)

  var done: Size = 0
  while done < cells.size {
    invariant looked_up_at_most(done)
    invariant every cell: u32 {
      marks.holds(cell)
        == ((old marks).holds(cell) or (cell != no_cell and cells[..done].has(cell)))
    }

    end = min(done + 64, cells.size)
    shade_chunk(cells[done..end], edit marks, edit gray)
    done = end
  }
}

// Each newly marked cell has been pushed, and just once.
spec fn has_pushed_new_marks(
  marks: CellSet,
  gray: [u32],
  old_marks: CellSet,
  old_gray: [u32],
) -> Bool {
  (every cell: u32 {
    gray.has(cell) == (old_gray.has(cell) or (marks.holds(cell) and not old_marks.holds(cell)))
  })
    and every weights: Weights {
      weights.sum(gray) - weights.sum(old_gray) == marks.weight(weights) - old_marks.weight(weights)
    }
}

inline fn shade_chunk(cells: [u32], edit marks: CellSet, edit gray: List<u32>) {
  proved require marks.holds(roots_cell) and cells.size <= 64
  claim looked_up_at_most(cells.size)
  claim every cell: u32 {
    marks.holds(cell) == ((old marks).holds(cell) or (cell != no_cell and cells.has(cell)))
  }

  claim has_pushed_new_marks(marks, gray, old marks, old gray)

  var unmarked = find_unmarked(cells, marks)
  spec var passed = 0
  while unmarked != 0 {
    invariant 0 <= passed <= cells.size
      and looked_up_at_most(cells.size)
      and CellSet.add.calls.size <= passed
    invariant every at in 0..passed { not has_bit(unmarked, at) }

    // A cell that's in the chunk twice has two bits, but only the first `add` pushes it.
    invariant has_pushed_new_marks(marks, gray, old marks, old gray)
    invariant every at, cell in cells {
      if has_bit(unmarked, at) { cell != no_cell } else { cell == no_cell or marks.holds(cell) }
    }

    invariant every cell: u32 {
      if (old marks).holds(cell) { marks.holds(cell) }
    }

    invariant every cell: u32 {
      if marks.holds(cell) {
        (old marks).holds(cell) or (cell != no_cell and cells.has(cell))
      }
    }

    cell = cells[masks.first_set_bit(unmarked)]
    spec passed = masks.first_set_bit(unmarked) + 1
    unmarked = masks.clear_first_set_bit(unmarked)
    if marks.add(cell) { gray.push(cell) }
  }
}

// Returns a bit for each of the cells, without a branch on any of them.
inline fn find_unmarked(cells: [u32], marks: CellSet) -> u64 {
  proved require marks.holds(roots_cell) and cells.size <= 64
  claim looked_up_at_most(cells.size)
  claim every at in 0..64 { has_bit(result, at) == is_unmarked(cells, at, marks) }

  var unmarked: u64 = 0
  for from, cell in reverse cells {
    invariant every at in 0..64 {
      has_bit(unmarked, at) == is_unmarked(cells, from + at, marks)
    }

    unmarked = shifted_in(unmarked, not marks.has(or_roots(cell)))
  }

  unmarked
}

spec fn is_unmarked(cells: [u32], at: Int, marks: CellSet) -> Bool {
  cells.get(at) is some(cell) and cell != no_cell and not marks.holds(cell)
}

inline fn shifted_in(bits: u64, lowest: Bool) -> u64 {
  claim every at in 0..64 {
    has_bit(result, at) == if at == 0 { lowest } else { has_bit(bits, at - 1) }
  }

  (bits <<% 1) | u64(lowest)
}

// An empty slot is looked up as cell 0, the roots, which are always marked. That needs no branch.
inline fn or_roots(cell: u32) -> u32 {
  claim result == if cell == no_cell { roots_cell } else { cell }

  cell * u32(cell != no_cell)
}
