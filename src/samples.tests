// Cells and designs for tests to start from.
import ./designs { Design }
import ./stock { Cell }

pub fn cell(capacity: Int, resistance: Int = 20, age_rank: Size = 0) -> Cell {
  Cell {
    id: "cell",
    capacity: stock.Mah(capacity),
    resistance: stock.Milliohms(resistance),
    batch: "B{age_rank}",
    age_rank,
    tray: "T1",
    slot: "1",
    is_quarantined: false,
  }
}

pub fn design(series: designs.Count, parallel: designs.Count, quantity: Size = 1) -> Design {
  Design {
    name: "pack",
    quantity,
    series,
    parallel,
    min_capacity: 2000,
    max_capacity: 3000,
    max_resistance: 30,
    capacity_spread: 50,
    resistance_spread: 4,
    group_spread: 10,
  }
}

// Returns spellings that a person would take for this name.
pub fn look_alikes(name: Str) -> List<Text> {
  var spellings = List<Text>()
  for space in ["\u{a0}", "\u{2009}", "\u{3000}", "\u{200b} "] {
    spellings.append(["{space}{name}", "{name}{space}"])
  }

  for unseen in ["\u{ad}", "\u{200b}", "\u{200d}", "\u{2060}", "\u{fe0f}", "\u{feff}"] {
    for at in 0..=name.size { spellings.push("{name[..at]}{unseen}{name[at..]}") }
  }

  spellings
}

// The cells are c0 to c5. The last but one is far too strong, and the last is quarantined.
pub fn six_cells() -> List<Cell> {
  List.filled_by(6, at => Cell {
    ..cell(if at == 4 { 2600 } else { 2500 }),
    id: "c{at}",
    is_quarantined: at == 5,
  })
}
