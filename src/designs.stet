// The pack designs on order, and how they're read from the engineer's file.
import csv
import ./labels { Label }
import ./sheets { mistake_on }
import ./stock { Capacity, Cell, Resistance }

// The upper end is far above any real pack, and keeps a group's total from overflowing.
pub type Count = Int where 1 <= it <= 1_000_000, "must be from 1 to 1,000,000"
pub type Quantity = Int where it >= 0, "can't be negative"

// A spread is the most that the highest value in one pack may exceed the lowest by.
pub data Design {
  name: Label,
  quantity: Quantity,
  series: Count,    // the number of groups
  parallel: Count,  // the number of cells in each group
  min_capacity: Capacity,
  max_capacity: Capacity,
  max_resistance: Resistance,
  capacity_spread: Capacity,
  resistance_spread: Resistance,
  group_spread: Capacity,
}

Design is csv.Csv {
  name as "design",
  min_capacity as "min_cell_mah",
  max_capacity as "max_cell_mah",
  max_resistance as "max_cell_mohm",
  capacity_spread as "cell_spread_mah",
  resistance_spread as "cell_spread_mohm",
  group_spread as "group_spread_mah"
}

pub fn read_designs(text: Str) -> List<Design> {
  claim if succeeds {
    sheets.read_rows<Design>(text) returns listed and result == listed.map(row => row.record)
  }

  // Two designs with one name would give two packs one name.
  claim if succeeds { result.all_distinct(design => labels.key_of(design.name)) }
  claim if succeeds {
    every design in result { 0 < design.min_capacity <= design.max_capacity }
  }

  rows = sheets.read_rows<Design>(text)
  sheets.refuse_repeats(
    rows,
    design => labels.key_of(design.name),
    design => "design {design.name}",
  )
  for row in rows {
    // Dead cells match each other perfectly, so only the minimum keeps them out of a pack.
    if row.record.min_capacity == 0 { fail mistake_on(row.line, "min_cell_mah must be above 0") }
    if row.record.min_capacity > row.record.max_capacity {
      fail mistake_on(row.line, "min_cell_mah is above max_cell_mah")
    }
  }

  rows.map(row => row.record)
}

pub fn Design.cell_count(self) -> Int { @series * @parallel }

// Why a design can't use a cell, whatever other cells there are.
pub type Objection = quarantined | low_capacity | high_capacity | high_resistance

pub fn Design.objection_to(self, cell: Cell) -> Objection? {
  if cell.is_quarantined { return :quarantined }
  if cell.capacity < @min_capacity { return :low_capacity }
  if cell.capacity > @max_capacity { return :high_capacity }
  if cell.resistance > @max_resistance { return :high_resistance }
  none
}

pub fn Design.accepts(self, cell: Cell) -> Bool { @objection_to(cell) is none }
