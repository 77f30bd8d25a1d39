// Makes up stock and designs for the audit, and writes them as the two input files. It calls
// nothing of the program's.

// Measurements and limits are in thousandths of their units.
pub data TestCell {
  id: Text,
  capacity: Int,
  resistance: Int,
  batch: Text,
  tray: Text,
  slot: Text,
  is_quarantined: Bool,
  age: Int,    // This is lower for an older cell.
  place: Int,  // This is lower for a cell that a picker comes to sooner.
}

pub data TestDesign {
  name: Text,
  quantity: Int,
  series: Int,
  parallel: Int,
  min_capacity: Int,
  max_capacity: Int,
  max_resistance: Int,
  capacity_spread: Int,
  resistance_spread: Int,
  group_spread: Int,
}

pub data Trial { cells: List<TestCell>, designs: List<TestDesign> }

pub fn decimal(thousandths: Int) -> Text {
  var text = "{thousandths / 1000}.{(thousandths % 1000).zero_pad(3)}"
  while text.ends_with("0") { _ = text.pop() }
  text.trim_suffix(".")
}

pub fn Trial.cells_file(self) -> Text {
  var text = "id,capacity_mah,resistance_mohm,batch,tray,slot,quarantined\n"
  for cell in @cells {
    text.add("{cell.id},{decimal(cell.capacity)},{decimal(cell.resistance)},{cell.batch},")
    text.add("{cell.tray},{cell.slot},{if cell.is_quarantined { "yes" } else { "no" }}\n")
  }

  text
}

pub fn Trial.designs_file(self) -> Text {
  var text = "design,quantity,series,parallel,min_cell_mah,max_cell_mah,max_cell_mohm,"
    + "cell_spread_mah,cell_spread_mohm,group_spread_mah\n"
  for design in @designs {
    limits = [
      design.min_capacity,
      design.max_capacity,
      design.max_resistance,
      design.capacity_spread,
      design.resistance_spread,
      design.group_spread,
    ]
    text.add("{design.name},{design.quantity},{design.series},{design.parallel},")
    text.add("{limits.map(limit => decimal(limit)).join(",")}\n")
  }

  text
}

// With so few values, cells often tie or lie right on a limit, and a failure shrinks well.
type Level = Int where 0 <= it <= 7
type Few = Int where 1 <= it <= 3
type Chance = Int where 1 <= it <= 6

// One in six is quarantined.
pub data SmallCell { capacity: Level, resistance: Few, batch: Few, luck: Chance }

pub data SmallDesign {
  quantity: Level,
  series: Few,
  parallel: Few,
  min_capacity: Few,
  refuses_highest: Bool,
  capacity_spread: Level,
  resistance_spread: Few,
  group_spread: Few,
}

pub fn small(cells: [SmallCell], designs: [SmallDesign]) -> Trial {
  Trial {
    cells: List.filled_by(cells.size, at => TestCell {
      id: "c{at}",
      capacity: 1000 * cells[at].capacity,
      resistance: 1000 * cells[at].resistance,
      batch: "B{cells[at].batch}",
      tray: "T",
      slot: "{at}",
      is_quarantined: cells[at].luck == 4,
      age: cells[at].batch,
      place: at,
    }),
    designs: List.filled_by(designs.size, at => TestDesign {
      name: "d{at}",
      quantity: designs[at].quantity,
      series: designs[at].series,
      parallel: designs[at].parallel,
      min_capacity: 1000 * designs[at].min_capacity,
      max_capacity: if designs[at].refuses_highest { 6000 } else { 7000 },
      max_resistance: if designs[at].refuses_highest { 2000 } else { 3000 },
      capacity_spread: 1000 * designs[at].capacity_spread,
      resistance_spread: 1000 * designs[at].resistance_spread,
      group_spread: 1000 * designs[at].group_spread,
    }),
  }
}
