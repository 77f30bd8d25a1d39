// The measured cells, and how they're read from the engineer's file.
import csv
import time
import ./labels { Label }
import ./sheets { Row, mistake_on }

// Measurements are exact, so that a pack that's right on a limit is judged by what was written.
pub type Mah = Decimal(3)
pub type Milliohms = Decimal(3)

// The upper ends are far above any real cell, and keep a group's total from overflowing.
pub type Capacity = Mah where 0 <= it <= 100_000_000, "must be from 0 to 100,000,000"
pub type Resistance = Milliohms where 0 <= it <= 100_000_000, "must be from 0 to 100,000,000"

pub data Cell {
  id: Label,
  capacity: Capacity,
  resistance: Resistance,
  batch: Label,
  age_rank: Size,  // The oldest cells have 0, the next oldest 1, and so on.
  tray: Label,
  slot: Label,
  is_quarantined: Bool,
}

// Returns a key that sorts cells by tray, and then by slot.
pub fn Cell.place(self) -> (List<u8>, List<u8>) { (labels.sort_key(@tray), labels.sort_key(@slot)) }

data CellRecord {
  id: Label,
  capacity_mah: Capacity,
  resistance_mohm: Resistance,
  batch: Label,
  tray: Label,
  slot: Label,
  quarantined: Text,
  made: time.Date?,
}

CellRecord is csv.Csv

// No two cells have the same id, or lie in the same slot.
pub spec fn are_told_apart(cells: [Cell]) -> Bool {
  every i in 0..cells.size {
    every j in 0..i {
      cells[i].id != cells[j].id
        and (cells[i].tray != cells[j].tray or cells[i].slot != cells[j].slot)
    }
  }
}

spec fn is_as_listed(cell: Cell, record: CellRecord) -> Bool {
  cell.id == record.id
    and cell.capacity == record.capacity_mah
    and cell.resistance == record.resistance_mohm
    and cell.batch == record.batch
    and cell.tray == record.tray
    and cell.slot == record.slot
    and record.quarantined.lower_ascii() == if cell.is_quarantined { "yes" } else { "no" }
}

spec fn is_older(a: CellRecord, b: CellRecord) -> Bool {
  if a.made is some(a_made) and b.made is some(b_made) { return a_made < b_made }
  labels.sort_key(a.batch) < labels.sort_key(b.batch)
}

pub fn read_cells(text: Str) -> List<Cell> {
  claim if succeeds {
    sheets.read_rows<CellRecord>(text, ["made"]) returns rows and result == cells_of(rows)
  }

  claim if succeeds { are_told_apart(result) }

  cells_of(sheets.read_rows<CellRecord>(text, optional_columns: ["made"]))
}

fn cells_of(rows: [Row<CellRecord>]) -> List<Cell> {
  claim if succeeds {
    result.size == rows.size and every at, row in rows { is_as_listed(result[at], row.record) }
  }

  claim if succeeds {
    every i, a in rows {
      every j, b in rows {
        (result[i].age_rank < result[j].age_rank) == is_older(a.record, b.record)
      }
    }
  }

  claim if succeeds { are_told_apart(result) }

  // Nor do they differ only in how they're spelled.
  claim if succeeds {
    result.all_distinct(cell => labels.key_of_id(cell.id))
      and result.all_distinct(cell => (labels.sort_key(cell.tray), labels.sort_key(cell.slot)))
  }

  sheets.refuse_repeats(rows, cell => labels.key_of_id(cell.id), cell => "cell {cell.id}")
  sheets.refuse_repeats(
    rows,
    cell => (labels.sort_key(cell.tray), labels.sort_key(cell.slot)),
    cell => "tray {cell.tray}, slot {cell.slot}",
  )

  ranks = age_ranks(rows)
  var cells = List<Cell>()
  for at, row in rows {
    invariant cells.size == at
    invariant every i, cell in cells {
      is_as_listed(cell, rows[i].record) and cell.age_rank == ranks[i]
    }

    cells.push(Cell {
      id: row.record.id,
      capacity: row.record.capacity_mah,
      resistance: row.record.resistance_mohm,
      batch: row.record.batch,
      age_rank: ranks[at],
      tray: row.record.tray,
      slot: row.record.slot,
      is_quarantined: is_quarantined(row),
    })
  }

  cells
}

// A blank or an unknown word is refused, since a wrong guess could put a bad cell in a pack.
fn is_quarantined(row: Row<CellRecord>) -> Bool {
  match row.record.quarantined.lower_ascii() {
    "yes" => true
    "no" => false
    else => fail mistake_on(row.line, "quarantined must be yes or no")
  }
}

// Age goes by the dates if the file has them, and otherwise by the order of the batches' names.
fn age_ranks(rows: [Row<CellRecord>]) -> List<Size> {
  claim if succeeds {
    result.size == rows.size and every i, a in rows {
      every j, b in rows { (result[i] < result[j]) == is_older(a.record, b.record) }
    }
  }

  if rows.all(row => row.record.made is none) {
    return ranks_of(rows.map(row => labels.sort_key(row.record.batch)))
  }

  ranks_of(
    rows.map(
      row => row.record.made
        else fail mistake_on(row.line, "made is blank, but other cells have a date")
    )
  )
}

// Returns how many different keys are smaller than each key.
fn ranks_of<K: Ordered + Equal + Copy>(keys: [K]) -> List<Size> {
  claim result.size == keys.size
  claim every i, a in keys {
    every j, b in keys { (result[i] < result[j]) == (a < b) }
  }

  var different = keys.sorted()
  different.dedup()
  ranks: List<Size> = keys.map(key => different.partition_point(other => other < key))
  prove every i in 0..different.size {
    every j in 0..i { different[j] < different[i] }
  }

  prove every key in keys { different.has(key) }
  prove every at, key in keys { ranks[at] < different.size and different[ranks[at]] == key }
  ranks
}
