// Lays objects out in memory. It's up to the caller to know which cells are in use.
//
// A cell is 32 bytes, so it never spans two cache lines. An object that doesn't fit in one is
// *boxed*, which means that it has a record of its own.

import ./cell_set { Weights }

// What an empty slot holds. No cell has this number.
pub const no_cell: u32 = 0xffff_ffff

pub const inline_slots = 6

// From its lowest bit, a header has a slot count or `boxed`, a payload, and how many objects the
// cell has held. A cell that reaches `worn_out` boxes its objects, so no stamp is used twice.
const boxed = 7
const payload_limit = 1 << 14
const one_reuse = payload_limit * 8
const worn_out = 1 << 42

// Above those, it has the latest cycle that's known to keep the object. That spares most calls a
// cache miss in the set of cells in use. Once cycles outnumber these bits, that set is asked.
const stamp_bits = 43
const stamp_mask = (1 << stamp_bits) - 1
pub const last_noted_cycle = (1 << 20) - 1

// New objects take the lowest free cells, so `put` mostly moves up through the table. It prefetches
// this far ahead, which is eight cache lines, so that a cell has arrived by the time it's needed.
const cells_to_look_ahead = 16

pub type Count = Int where 0 <= it <= 0xffff_ffff

const header_bytes = 16
const slot_bytes = 8

// The simulated size of some objects, and the work that it takes to mark them.
pub data Totals { bytes: Int = 0, work: Int = 0 }

pub fn object_bytes(slots: Count, payload: Count) -> Int {
  header_bytes + slots * slot_bytes + payload
}

pub fn Totals.add_object(edit self, slots: Count, payload: Count) {
  @bytes += object_bytes(slots, payload)
  @work += 1 + slots
}

// Refers to an object. No two objects of one cell have the same stamp, so an old reference can't
// lead to whatever took its place. It's from the header, or a negative serial number if it's boxed.
pub type Ref { internal readonly cell: u32, stamp: Int }

pub Ref is Equal

// A boxed object's first slot holds the number of its box.
type Cell { header: Int = 0, slots: [u32; inline_slots] = [no_cell; inline_slots] }
type Boxed { stamp: Int, cell: u32, payload: u32, slots: List<u32> } where slots.size <= 0xffff_ffff

pub type Store {
  cells: List<Cell> = [],
  boxes: List<Boxed> = [],
  last_stamp: Int = 0,
  cycle_bits: Int = 0,
}
  claim @cells.size <= no_cell and @last_stamp <= 0
  claim @cycle_bits >= 0 and @cycle_bits % (1 << stamp_bits) == 0
  claim every cell in @cells {
    cell.header >= 0 and stamp_in(cell.header) <= worn_out + boxed
  }

  // Each boxed object has a box of its own, and each box has an object.
  claim every number, cell in @cells {
    if cell.header % 8 == boxed {
      @boxes.get(cell.slots[0]) is some(box) and box.cell == number
    }
  }
  claim every number, box in @boxes {
    @cells.get(box.cell) is some(cell) and cell.header % 8 == boxed and cell.slots[0] == number
  }
  claim every box in @boxes { @last_stamp <= box.stamp <= 0 }

  claim every method except [box] {
    every object: Ref {
      if (old self).has_issued(object) { @has_issued(object) }
    }
  }
  claim every pub method except [put] { @size() == (old self).size() }
  claim every method except [box, start_cycle] { @cycle() == (old self).cycle() }

// What a cell means, however it's laid out. Each call's claims are in these terms.
pub spec data Object { stamp: Int, payload: Int, targets: List<u32> }

pub spec fn Store.object(self, cell: Int) -> Object {
  opaque
  found = @cells.get(cell) else return Object { stamp: 0, payload: 0, targets: [] }
  if found.header % 8 == boxed and @boxes.get(found.slots[0]) is some(box) {
    return Object { stamp: box.stamp, payload: box.payload, targets: box.slots }
  }

  Object {
    stamp: stamp_in(found.header),
    payload: found.header / 8 % payload_limit,
    targets: found.slots[..min(found.header % 8, inline_slots)],
  }
}

// The latest cycle that the cell's header says keeps its object.
pub spec fn Store.kept_by(self, cell: Int) -> Int {
  opaque
  if @cells.get(cell) is some(found) { found.header / (1 << stamp_bits) } else { 0 }
}

// The cycle that `put` and `keep` note in a header.
pub spec fn Store.cycle(self) -> Int { @cycle_bits / (1 << stamp_bits) }

pub spec fn Store.has_box(self, cell: Int) -> Bool {
  @cells.get(cell) is some(found) and found.header % 8 == boxed
}

pub spec fn Store.size(self) -> Int { @cells.size }

// True if the object is still in its cell, though it may have been freed.
pub spec fn Store.holds(self, object: Ref) -> Bool { @object(object.cell).stamp == object.stamp }

// True of every reference that has been given out, and of none that `put` will give.
pub spec fn Store.has_issued(self, object: Ref) -> Bool {
  opaque

  claim if object.cell < @size() and @holds(object) { result }

  if object.stamp < 0 { return object.stamp >= @last_stamp }
  @cells.get(object.cell) is some(found)
    and object.stamp / one_reuse <= stamp_in(found.header) / one_reuse
}

pub spec fn Store.differs_only_at(self, before: Store, cell: u32) -> Bool {
  every other: u32 {
    other == cell
      or (@object(other) == before.object(other) and @kept_by(other) == before.kept_by(other))
  }
}

// Marking takes one unit of work for each object, and one for each of its slots.
pub spec fn Store.work(self) -> Weights {
  opaque

  claim every cell: u32 { result.at(cell) == 1 + @object(cell).targets.size }

  Weights { by_cell: range_list(0, 1 << 32).map(cell => 1 + @object(cell).targets.size) }
}

// An object takes 16 bytes, 8 more for each slot, and its payload.
pub spec fn Store.bytes(self) -> Weights {
  opaque

  claim every cell: u32 { result.at(cell) == @object(cell).bytes() }

  Weights { by_cell: range_list(0, 1 << 32).map(cell => @object(cell).bytes()) }
}

pub spec fn Object.bytes(self) -> Int { 16 + 8 * @targets.size + @payload }

pub spec fn Store.weighs_the_same_as(self, other: Store) -> Bool {
  @work() == other.work() and @bytes() == other.bytes()
}

// No slot of an object in the region leads out of it.
pub spec fn Store.is_closed(self, region: SpecSet<Int>) -> Bool {
  every cell: u32 {
    if region.has(cell) {
      every target in @object(cell).targets { target == no_cell or region.has(target) }
    }
  }
}

spec fn stamp_in(header: Int) -> Int { header % (1 << stamp_bits) }

pub fn Store.new() -> Store {
  claim result.size() == 0 and result.cycle() == 0

  Store {}
}

// From now on, an object that's put or kept is noted as outliving this cycle.
pub fn Store.start_cycle(edit self, number: Size) {
  claim @cycle() == min(number, last_noted_cycle)
  claim every cell: u32 { @object(cell) == (old self).object(cell) }
  claim every cell: u32 { @kept_by(cell) == (old self).kept_by(cell) }

  claim @weighs_the_same_as(old self)

  @cycle_bits = min(number, last_noted_cycle) << stamp_bits
}

pub inline fn Store.keep(edit self, cell: u32) {
  claim every other: u32 { @object(other) == (old self).object(other) }
  claim every other: u32 {
    @kept_by(other) == if other == cell { @cycle() } else { (old self).kept_by(other) }
  }

  claim @weighs_the_same_as(old self)

  @cells[cell].header = header_of(@cells[cell].header & stamp_mask, @cycle_bits)
}

inline fn header_of(stamp: Int, cycle_bits: Int) -> Int {
  proved require 0 <= stamp <= stamp_mask
    and cycle_bits >= 0
    and cycle_bits % (1 << stamp_bits) == 0
  claim result == stamp + cycle_bits

  stamp | cycle_bits
}

// The count of reuses for the cell's next object, in its place in a header.
inline fn next_reuses(header: Int) -> Int {
  claim if header >= 0 {
    result == min((stamp_in(header) / one_reuse + 1) * one_reuse, worn_out)
  }

  min(((header & stamp_mask) | (one_reuse - 1)) + 1, worn_out)
}

// Returns true if the header alone shows that the object is in its cell and outlives the cycle.
pub inline fn Store.is_known_to_outlive(self, object: Ref, cycle: Size) -> Bool {
  claim result == (object.cell < @size() and @kept_by(object.cell) >= cycle and @holds(object))

  @cells.get(object.cell) is some(found)
    and found.header >> stamp_bits >= cycle
    and @ref_to(object.cell) == object
}

// Puts an object with empty slots in a cell that has been used before, or in the next new one.
pub inline fn Store.put(edit self, cell: u32, slots: Count, payload: Count) -> Ref {
  require cell != no_cell
  claim cell < @size() and @size() == max((old self).size(), cell + 1)
  claim @differs_only_at(old self, cell) and @kept_by(cell) == @cycle()

  // Whether it's packed or boxed, the object reads back as it was put.
  claim @object(cell).targets.size == slots and @object(cell).payload == payload
  claim every target in @object(cell).targets { target == no_cell }

  // No reference is given twice.
  claim result.cell == cell and @holds(result) and not (old self).has_issued(result)

  if cell >= @cells.size { @cells.push(Cell {}) }
  had_box = @is_boxed(cell)

  @cells.prefetch(Int(cell) + cells_to_look_ahead)
  reuses = next_reuses(@cells[cell].header)
  if slots > inline_slots or payload >= payload_limit or reuses == worn_out {
    if not had_box { @add_box(cell) }
    @cells[cell].header = header_of(reuses + boxed, @cycle_bits)
    return @fill_box(cell, slots, payload)
  }

  if had_box { _ = @release(cell) }
  stamp = reuses + payload * 8 + slots
  @cells[cell] = Cell { header: header_of(stamp, @cycle_bits) }
  Ref { cell, stamp }
}

fn Store.add_box(edit self, cell: u32) {
  proved require cell < @size() and not @has_box(cell)
  claim @has_box(cell) and @size() == (old self).size() and @differs_only_at(old self, cell)

  @cells[cell].header |= boxed
  @cells[cell].slots[0] = u32(@boxes.size)
  @boxes.push(Boxed { stamp: 0, cell, payload: 0, slots: [] })
}

fn Store.fill_box(edit self, cell: u32, slots: Count, payload: Count) -> Ref {
  proved require @has_box(cell)
  claim @cells == old @cells and @differs_only_at(old self, cell)
  claim @object(cell).targets.size == slots and @object(cell).payload == payload
  claim every target in @object(cell).targets { target == no_cell }
  claim result.cell == cell and @holds(result) and result.stamp < old @last_stamp

  @last_stamp -= 1
  stamp = @last_stamp
  edit box = @box(cell)
  (box.stamp, box.payload) = (stamp, u32(payload))
  if box.slots.size == slots {
    box.slots.fill(no_cell)
  } else {
    box.slots = List.filled(slots, no_cell)
  }

  Ref { cell, stamp }
}

// How many slots would be given back by putting another object in this cell.
pub fn Store.boxed_slots(self, cell: u32) -> Size {
  if cell < @cells.size and @is_boxed(cell) { @box(cell).slots.size } else { 0 }
}

// Gives back a freed object's box, and returns how many slots it had. The last box takes its
// number.
internal fn Store.release(edit self, cell: u32) -> Size {
  proved require @has_box(cell)
  claim @differs_only_at(old self, cell) and @kept_by(cell) == (old self).kept_by(cell)
  claim not @has_box(cell)

  number = @cells[cell].slots[0]
  @cells[cell].header -= boxed
  moved = @boxes[@boxes.size - 1].cell
  @cells[moved].slots[0] = number
  @boxes.swap_remove(number).slots.size
}

pub fn Store.box_count(self) -> Size { @boxes.size }

pub fn Store.owner_of_box(self, number: Size) -> u32 {
  claim @has_box(result)

  @boxes[number].cell
}

// Refers to the object that the cell holds now.
internal inline fn Store.ref_to(self, cell: u32) -> Ref {
  proved require cell < @size()
  claim never panics
  claim result.cell == cell and @holds(result)

  Ref {
    cell,
    stamp: if @is_boxed(cell) { @box(cell).stamp } else { @cells[cell].header & stamp_mask },
  }
}

// The cells that the object's slots point to.
pub inline fn Store.targets(self, cell: u32) -> [u32] {
  claim result == @object(cell).targets

  if @is_boxed(cell) { return @box(cell).slots }
  @cells[cell].slots[..@header(cell) & boxed]
}

// Returns what the slot held.
internal inline fn Store.replace_target(edit self, cell: u32, slot: Size, target: u32) -> u32 {
  spec before = (old self).object(cell)

  proved require slot < before.targets.size
  claim result == before.targets[slot]
  claim @object(cell) == Object { ..before, targets: before.targets.with_item_at(slot, target) }
  claim @differs_only_at(old self, cell) and @kept_by(cell) == (old self).kept_by(cell)

  claim @weighs_the_same_as(old self)

  if @is_boxed(cell) { return replace(edit @box(cell).slots[slot], target) }
  replace(edit @cells[cell].slots[slot], target)
}

// Overwrites a run of one object's slots with what a run of another's held, or of its own.
internal fn Store.copy_targets(
  edit self,
  source: u32,
  from: Size,
  target: u32,
  to: Size,
  count: Size,
) {
  spec before = (old self).object(target)
  spec run = (old self).object(source).targets[from..from + count]

  proved require from + count <= @object(source).targets.size and to + count <= before.targets.size
  claim @object(target)
    == Object { ..before, targets: before.targets[..to] + run + before.targets[to + count..] }
  claim @differs_only_at(old self, target) and @kept_by(target) == (old self).kept_by(target)

  claim @weighs_the_same_as(old self)

  if not @is_boxed(source) {
    slots = @cells[source].slots
    if @is_boxed(target) {
      @box(target).slots[to..to + count].copy_from(slots[from..from + count])
    } else {
      @cells[target].slots[to..to + count].copy_from(slots[from..from + count])
    }
  } else if not @is_boxed(target) {
    number = @cells[source].slots[0]
    @cells[target].slots[to..to + count].copy_from(@boxes[number].slots[from..from + count])
  } else if source == target {
    @box(target).slots.copy_items(from, to, count)
  } else {
    @boxes.edit_two(@cells[source].slots[0], @cells[target].slots[0], (giver, taker) => {
      taker.slots[to..to + count].copy_from(giver.slots[from..from + count])
    })
  }
}

pub inline fn Store.payload(self, cell: u32) -> Count {
  claim result == @object(cell).payload

  if @is_boxed(cell) {
    @box(cell).payload
  } else {
    (@cells[cell].header >> 3) & (payload_limit - 1)
  }
}

pub inline fn Store.prefetch(self, cell: u32) { @cells.prefetch(cell) }

pub inline fn Store.prefetch_box(self, cell: u32) { @boxes.prefetch(@cells[cell].slots[0]) }

// The slots of an object that isn't boxed, padded with empty ones.
pub inline fn Store.padded_targets(self, cell: u32) -> [u32; inline_slots] {
  claim @has_box(cell) or @object(cell).targets.is_prefix_of(result)

  @cells[cell].slots
}

pub inline fn Store.is_boxed(self, cell: u32) -> Bool {
  claim result == @has_box(cell)

  (@header(cell) & boxed) == boxed
}

inline fn Store.header(self, cell: u32) -> Int {
  if cell >= @cells.size { panic("only a cell that has held an object is read") }
  @cells[cell].header
}

inline fn Store.box(self, cell: u32) -> edit Boxed {
  number = @cells[cell].slots[0]
  if number >= @boxes.size { panic("a boxed object has a box") }
  @boxes[number]
}
