type Step = add(u8) | add_run(u8, u8) | add_first_absent | clear

test "it agrees with a plain set" (steps: List<Step>) {
  var set = CellSet.new(), model = Set<Int>()
  for step in steps {
    (from, count) = match step {
      :add(cell) => (Int(cell), 1)
      :add_run(first, length) => (Int(first), Int(length))
      :add_first_absent => (set.first_absent(), 1)
      :clear => {
        set.clear()
        model = Set()
        (0, 0)
      }
    }

    for cell in from..from + count {
      set.make_room(u32(cell))
      expect set.has(u32(cell)) == model.has(cell)
      expect set.add(u32(cell)) == not model.has(cell)
      model.add(cell)
    }

    var absent = 0
    while model.has(absent) { absent += 1 }
    expect set.first_absent() == absent
  }
}

test "a gap is found behind full words at every level, and clearing forgets them all" {
  size = 64 * 64 * 64 + 64 * 64 + 64
  gaps = [70, 64 * 64, 64 * 64 * 64 + 5, size - 1]
  var set = CellSet.new()
  set.make_room(u32(size - 1))
  for _ in 0..2 {
    for cell in 0..size {
      if not gaps.has(cell) { _ = set.add(u32(cell)) }
    }

    for gap in gaps {
      expect set.first_absent() == gap
      expect set.add(u32(gap))
    }

    expect set.first_absent() == size
    set.clear()
    expect set.first_absent() == 0 and not set.has(u32(size - 1))
  }
}

test "bits from before a clear never come back, in whatever order blocks are wiped" (
  rounds: List<List<u8>>,
) {
  var set = CellSet.new()
  set.make_room(255 * 40)
  for round in rounds {
    for number in round { _ = set.add(u32(number) * 40) }
    for number in 0..256 { expect set.has(u32(number * 40)) == round.has(u8(number)) }
    set.clear()
  }
}
