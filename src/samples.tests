// Cells and designs for tests to start from.
import ./designs { Design }
import ./stock { Cell }

pub fn cell(capacity: Int, resistance: Int = 20, age_rank: Size = 0) -> Cell {
  Cell {
    id: "cell",
    capacity: stock.Mah(capacity),
    resistance: stock.Milliohms(resistance),
    batch: "B{age_rank}",
    age_rank,
    tray: "T1",
    slot: "1",
    is_quarantined: false,
  }
}

pub fn design(series: designs.Count, parallel: designs.Count, quantity: Size = 1) -> Design {
  Design {
    name: "pack",
    quantity,
    series,
    parallel,
    min_capacity: 2000,
    max_capacity: 3000,
    max_resistance: 30,
    capacity_spread: 50,
    resistance_spread: 4,
    group_spread: 10,
  }
}
