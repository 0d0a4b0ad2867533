// Lays objects out in memory. It's up to the caller to know which cells are in use.
//
// A cell is 32 bytes, so it never spans two cache lines. An object that doesn't fit in one is
// *boxed*, which means that it has a record of its own.

// What an empty slot holds. No cell has this number.
pub const no_cell: u32 = 0xffff_ffff

pub const inline_slots = 6

// From its lowest bit, a header has a slot count or `boxed`, a payload, and how many objects the
// cell has held. A cell that reaches `worn_out` boxes its objects, so no stamp is used twice.
const boxed = 7
const payload_limit = 1 << 14
const one_reuse = payload_limit * 8
const worn_out = 1 << 42

// Above those, it has the latest cycle that's known to keep the object. That spares most calls a
// cache miss in the set of cells in use. Once cycles outnumber these bits, that set is asked.
const stamp_bits = 43
const stamp_mask = (1 << stamp_bits) - 1
const last_noted_cycle = (1 << 20) - 1

pub type Count = Int where 0 <= it <= 0xffff_ffff

const header_bytes = 16
const slot_bytes = 8

// The simulated size of some objects, and the work that it takes to mark them.
pub data Totals { bytes: Int = 0, work: Int = 0 }

pub fn object_bytes(slots: Count, payload: Count) -> Int {
  header_bytes + slots * slot_bytes + payload
}

pub fn Totals.add_object(edit self, slots: Count, payload: Count) {
  @bytes += object_bytes(slots, payload)
  @work += 1 + slots
}

// Refers to an object. No two objects of one cell have the same stamp, so an old reference can't
// lead to whatever took its place. It's from the header, or a negative serial number if it's boxed.
pub type Ref { cell: u32, stamp: Int }

pub Ref is Equal

pub inline fn cell_of(object: Ref) -> u32 { object.cell }

// A boxed object's first slot holds the number of its box.
type Cell { header: Int = 0, slots: [u32; inline_slots] = [no_cell; inline_slots] }
type Boxed { stamp: Int, cell: u32, payload: u32, slots: List<u32> } where slots.size <= 0xffff_ffff

pub type Store {
  cells: List<Cell> = [],
  boxes: List<Boxed> = [],
  last_stamp: Int = 0,
  cycle_bits: Int = 0,
}

pub fn Store.new() -> Store { Store {} }

// From now on, an object that's put or kept is noted as outliving this cycle.
pub fn Store.start_cycle(edit self, number: Size) {
  @cycle_bits = min(number, last_noted_cycle) << stamp_bits
}

pub inline fn Store.keep(edit self, cell: u32) {
  @cells[cell].header = (@cells[cell].header & stamp_mask) | @cycle_bits
}

// Returns true if the header alone shows that the object is in its cell and outlives the cycle.
pub inline fn Store.is_known_to_outlive(self, object: Ref, cycle: Size) -> Bool {
  @cells.get(object.cell) is some(found)
    and found.header >> stamp_bits >= cycle
    and @ref_to(object.cell) == object
}

// Puts an object with empty slots in a cell that has been used before, or in the next new one.
pub inline fn Store.put(edit self, cell: u32, slots: Count, payload: Count) -> Ref {
  if cell >= @cells.size { @cells.push(Cell {}) }
  had_box = @is_boxed(cell)

  @cells.prefetch(Int(cell) + 16)
  reuses = min(((@cells[cell].header & stamp_mask) | (one_reuse - 1)) + 1, worn_out)
  if slots > inline_slots or payload >= payload_limit or reuses == worn_out {
    @cells[cell].header = (reuses + boxed) | @cycle_bits
    if not had_box { @add_box(cell) }
    return @fill_box(cell, slots, payload)
  }

  if had_box { _ = @release(cell) }
  header = reuses + payload * 8 + slots
  @cells[cell] = Cell { header: header | @cycle_bits }
  Ref { cell, stamp: header }
}

fn Store.add_box(edit self, cell: u32) {
  @cells[cell].slots[0] = u32(@boxes.size)
  @boxes.push(Boxed { stamp: 0, cell, payload: 0, slots: [] })
}

fn Store.fill_box(edit self, cell: u32, slots: Count, payload: Count) -> Ref {
  @last_stamp -= 1
  stamp = @last_stamp
  edit box = @box(cell)
  (box.stamp, box.payload) = (stamp, u32(payload))
  if box.slots.size == slots {
    box.slots.fill(no_cell)
  } else {
    box.slots = List.filled(slots, no_cell)
  }

  Ref { cell, stamp }
}

// How many slots would be given back by putting another object in this cell.
pub fn Store.boxed_slots(self, cell: u32) -> Size {
  if cell < @cells.size and @is_boxed(cell) { @box(cell).slots.size } else { 0 }
}

// Gives back a freed object's box, and returns how many slots it had. The last box takes its
// number.
pub fn Store.release(edit self, cell: u32) -> Size {
  number = @cells[cell].slots[0]
  @cells[cell].header -= boxed
  moved = @boxes[@boxes.size - 1].cell
  @cells[moved].slots[0] = number
  @boxes.swap_remove(number).slots.size
}

pub fn Store.box_count(self) -> Size { @boxes.size }
pub fn Store.owner_of_box(self, number: Size) -> u32 { @boxes[number].cell }

// Refers to the object that the cell holds now.
pub inline fn Store.ref_to(self, cell: u32) -> Ref {
  Ref {
    cell,
    stamp: if @is_boxed(cell) { @box(cell).stamp } else { @cells[cell].header & stamp_mask },
  }
}

// The cells that the object's slots point to.
pub inline fn Store.targets(self, cell: u32) -> [u32] {
  if @is_boxed(cell) { return @box(cell).slots }
  @cells[cell].slots[..@header(cell) & boxed]
}

// Returns what the slot held.
pub inline fn Store.replace_target(edit self, cell: u32, slot: Size, target: u32) -> u32 {
  if @is_boxed(cell) { return replace(edit @box(cell).slots[slot], target) }
  replace(edit @cells[cell].slots[slot], target)
}

pub inline fn Store.payload(self, cell: u32) -> Count {
  if @is_boxed(cell) {
    @box(cell).payload
  } else {
    (@cells[cell].header >> 3) & (payload_limit - 1)
  }
}

pub inline fn Store.prefetch(self, cell: u32) { @cells.prefetch(cell) }

pub inline fn Store.prefetch_box(self, cell: u32) { @boxes.prefetch(@cells[cell].slots[0]) }

// The slots of an object that isn't boxed, padded with empty ones.
pub inline fn Store.padded_targets(self, cell: u32) -> [u32; inline_slots] { @cells[cell].slots }

pub inline fn Store.is_boxed(self, cell: u32) -> Bool { (@header(cell) & boxed) == boxed }

inline fn Store.header(self, cell: u32) -> Int {
  if cell >= @cells.size { panic("only a cell that has held an object is read") }
  @cells[cell].header
}

inline fn Store.box(self, cell: u32) -> edit Boxed {
  number = @cells[cell].slots[0]
  if number >= @boxes.size { panic("a boxed object has a box") }
  @boxes[number]
}
