// The simulated heap: a table of cells, each of which holds one object or is free.

import ./cell_set { CellSet }

const header_bytes = 16
const slot_bytes = 8

// What an empty slot holds. No cell has this number.
const no_cell: u32 = 0xffff_ffff

// An object with up to this many slots has them in its cell, which saves a cache miss.
const inline_slots = 6

// A cell stores its counts in 32 bits.
pub type Count = Int where 0 <= it <= 0xffff_ffff

// Refers to an object. No two objects of a heap have the same serial number, so an old reference
// can't lead to whatever took its cell.
pub type Ref { cell: u32, serial: Int }

pub Ref is Equal

pub type Problem = freed | no_such_slot | full

pub Problem is Shown {
  fn text(self) -> Text {
    match self {
      :freed => "the object has been freed"
      :no_such_slot => "the object has no such slot"
      :full => "the heap already has 2^32 - 1 objects"
    }
  }
}

type Slots = few([u32; inline_slots]) | many(List<u32>)
type Cell { serial: Int, slot_count: u32, payload: u32, slots: Slots }

pub type Space {
  cells: List<Cell>,
  in_use: CellSet,
  next_serial: Int = 0,
  // The simulated size of all the objects in use.
  pub readonly bytes: Int = 0,
}

pub fn object_bytes(slots: Count, payload: Count) -> Int {
  header_bytes + slots * slot_bytes + payload
}

// The space starts with one object, whose slots are the roots.
pub fn Space.new(root_slots: Count) -> Space {
  var space = Space { cells: [], in_use: CellSet.new() }
  _ = space.allocate(root_slots, 0) catch _ { panic("an empty space has room") }
  space
}

pub fn Space.roots(self) -> Ref { @ref_to(0) }

pub fn Space.allocate(edit self, slots: Count, payload: Count) -> Ref fails Problem {
  lowest_free = @in_use.first_absent()
  if lowest_free == no_cell { fail :full }

  cell = u32(lowest_free)
  object = Cell {
    serial: @next_serial,
    slot_count: u32(slots),
    payload: u32(payload),
    slots: empty_slots(slots),
  }

  if cell < @cells.size {
    @cells[cell] = object
  } else {
    @cells.push(object)
    @in_use.make_room(cell)
  }

  _ = @in_use.add(cell)
  @next_serial += 1
  @bytes += object_bytes(slots, payload)
  @ref_to(cell)
}

fn empty_slots(count: Count) -> Slots {
  if count <= inline_slots { return :few([no_cell; inline_slots]) }
  :many(List.filled(count, no_cell))
}

pub fn Space.has(self, object: Ref) -> Bool {
  @cells.get(object.cell) is some(cell)
    and cell.serial == object.serial
    and @in_use.has(object.cell)
}

pub fn Space.slot_count(self, object: Ref) -> Count fails Problem {
  if not @has(object) { fail :freed }
  @cells[object.cell].slot_count
}

pub fn Space.get(self, object: Ref, slot: Int) -> Ref? fails Problem {
  if not 0 <= slot < @slot_count(object) { fail :no_such_slot }
  target = @cells[object.cell].targets()[slot]
  if target == no_cell { none } else { @ref_to(target) }
}

pub fn Space.set(edit self, object: Ref, slot: Int, value: Ref?) fails Problem {
  if not 0 <= slot < @slot_count(object) { fail :no_such_slot }
  if value is some(target) and not @has(target) { fail :freed }

  @cells[object.cell].targets()[slot] = value?.cell else no_cell
}

fn Space.ref_to(self, cell: u32) -> Ref { Ref { cell, serial: @cells[cell].serial } }

// The cells that the object's slots point to.
inline fn Cell.targets(self) -> edit [u32] {
  match edit @slots {
    :few(targets) => targets[..@slot_count]
    :many(targets) => targets[..]
  }
}
