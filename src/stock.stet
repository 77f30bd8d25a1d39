// The measured cells, and how they're read from the engineer's file.
import csv
import time
import unicode
import ./labels { Label }
import ./sheets { Row, mistake_on }

// Measurements are exact, so that a pack that's right on a limit is judged by what was written.
pub type Mah = Decimal(3)
pub type Milliohms = Decimal(3)

// The upper ends are far above any real cell, and keep a group's total from overflowing.
pub type Capacity = Mah where 0 <= it <= 100_000_000, "must be from 0 to 100,000,000"
pub type Resistance = Milliohms where 0 <= it <= 100_000_000, "must be from 0 to 100,000,000"

pub data Cell {
  id: Label,
  capacity: Capacity,
  resistance: Resistance,
  batch: Label,
  age_rank: Size,  // The oldest cells have 0, the next oldest 1, and so on.
  tray: Label,
  slot: Label,
  is_quarantined: Bool,
}

// Returns a key that sorts cells by tray, and then by slot.
pub fn Cell.place(self) -> (List<Int>, List<Int>) {
  (labels.sort_key(@tray), labels.sort_key(@slot))
}

data CellRecord {
  id: Label,
  capacity_mah: Capacity,
  resistance_mohm: Resistance,
  batch: Label,
  tray: Label,
  slot: Label,
  quarantined: Text,
  made: time.Date?,
}

CellRecord is csv.Csv

pub fn read_cells(text: Str) -> List<Cell> {
  rows = sheets.read_rows<CellRecord>(text, optional_columns: ["made"])
  sheets.refuse_repeats(rows, cell => unicode.name_key(cell.id), cell => "cell {cell.id}")
  sheets.refuse_repeats(
    rows,
    cell => (labels.sort_key(cell.tray), labels.sort_key(cell.slot)),
    cell => "tray {cell.tray}, slot {cell.slot}",
  )

  ranks = age_ranks(rows)
  var cells = List<Cell>()
  for at, row in rows {
    cells.push(Cell {
      id: row.record.id,
      capacity: row.record.capacity_mah,
      resistance: row.record.resistance_mohm,
      batch: row.record.batch,
      age_rank: ranks[at],
      tray: row.record.tray,
      slot: row.record.slot,
      is_quarantined: is_quarantined(row),
    })
  }

  cells
}

// A blank or an unknown word is refused, since a wrong guess could put a bad cell in a pack.
fn is_quarantined(row: Row<CellRecord>) -> Bool {
  match row.record.quarantined.lower_ascii() {
    "yes" => true
    "no" => false
    else => fail mistake_on(row.line, "quarantined must be yes or no")
  }
}

// Age goes by the dates if the file has them, and otherwise by the order of the batches' names.
fn age_ranks(rows: [Row<CellRecord>]) -> List<Size> {
  if rows.all(row => row.record.made is none) {
    return ranks_of(rows.map(row => labels.sort_key(row.record.batch)))
  }

  ranks_of(
    rows.map(
      row => row.record.made
        else fail mistake_on(row.line, "made is blank, but other cells have a date")
    )
  )
}

// Returns how many different keys are smaller than each key.
fn ranks_of<K: Ordered + Equal + Copy>(keys: [K]) -> List<Size> {
  var different = keys.sorted()
  different.dedup()
  keys.map(key => different.partition_point(other => other < key))
}
