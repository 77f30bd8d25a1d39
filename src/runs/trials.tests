// Makes up stock and designs for the audit, and writes them as the input files. It calls
// nothing of the program's.
import random { Rng }

// Measurements and limits are in thousandths of their units.
pub data TestCell {
  id: Text,
  capacity: Int,
  resistance: Int,
  batch: Text,
  tray: Text,
  slot: Text,
  is_quarantined: Bool,
  made: Text = "",
  age: Int,    // This is lower for an older cell.
  place: Int,  // This is lower for a cell that a picker comes to sooner.
}

pub data TestDesign {
  name: Text,
  quantity: Int,
  series: Int,
  parallel: Int,
  min_capacity: Int,
  max_capacity: Int,
  max_resistance: Int,
  capacity_spread: Int,
  resistance_spread: Int,
  group_spread: Int,
}

// The design is given by its position in the trial, and the cells by their ids. A dismantled pack
// has no groups.
pub data TestPack { design: Int, number: Int, groups: List<List<Text>> }

// The record's packs are in order of design and number.
pub data Trial { cells: List<TestCell>, designs: List<TestDesign>, record: List<TestPack>? = none }

pub fn decimal(thousandths: Int) -> Text {
  var text = "{thousandths / 1000}.{(thousandths % 1000).zero_pad(3)}"
  while text.ends_with("0") { _ = text.pop() }
  text.trim_suffix(".")
}

pub fn Trial.cells_file(self) -> Text {
  has_dates = @cells.any(cell => not cell.made.is_empty())
  var text = "id,capacity_mah,resistance_mohm,batch,tray,slot,quarantined"
  text.add(if has_dates { ",made\n" } else { "\n" })
  for cell in @cells {
    text.add("{cell.id},{decimal(cell.capacity)},{decimal(cell.resistance)},{cell.batch},")
    text.add("{cell.tray},{cell.slot},{if cell.is_quarantined { "yes" } else { "no" }}")
    text.add(if has_dates { ",{cell.made}\n" } else { "\n" })
  }

  text
}

pub fn Trial.designs_file(self) -> Text {
  var text = "design,quantity,series,parallel,min_cell_mah,max_cell_mah,max_cell_mohm,"
    + "cell_spread_mah,cell_spread_mohm,group_spread_mah\n"
  for design in @designs {
    limits = [
      design.min_capacity,
      design.max_capacity,
      design.max_resistance,
      design.capacity_spread,
      design.resistance_spread,
      design.group_spread,
    ]
    text.add("{design.name},{design.quantity},{design.series},{design.parallel},")
    text.add("{limits.map(limit => decimal(limit)).join(",")}\n")
  }

  text
}

pub fn Trial.record_file(self) -> Text {
  var text = "design,pack,group,cell\n"
  for pack in @record else [] {
    if pack.groups.is_empty() { text.add("{@designs[pack.design].name},{pack.number},,\n") }
    for at, group in pack.groups {
      for id in group {
        text.add("{@designs[pack.design].name},{pack.number},{at + 1},{id}\n")
      }
    }
  }

  text
}

// What may happen between two runs. Packs ship, cells are quarantined, released or measured again,
// and orders grow.
pub fn Trial.pass_a_day(edit self, edit rng: Rng) {
  for pack in @record else [] {
    if rng.chance(0.15) {
      @cells.retain(cell => not pack.groups.any(group => group.has(cell.id)))
    }
  }

  odds = one_of([2, 8, 8, 40], edit rng)
  for edit cell in @cells {
    if rng.below(odds) == 0 { cell.is_quarantined = not cell.is_quarantined }
    if rng.chance(0.02) { cell.capacity += one_of([1, 1000, 30_000], edit rng) }
    if rng.chance(0.01) { cell.resistance += one_of([1, 1000, 30_000], edit rng) }
  }

  for edit design in @designs { design.quantity += rng.below(2) }
}

// Takes the cells out of some of the packs that are still here, and returns those packs' names.
pub fn Trial.dismantle_some(edit self, edit rng: Rng) -> List<Text> {
  var names = List<Text>()
  edit record = @record else return names
  odds = one_of([1, 3, 3, 10], edit rng)
  for edit pack in record {
    is_here = @cells.any(cell => pack.groups.any(group => group.has(cell.id)))
    if is_here and rng.below(odds) == 0 {
      pack.groups.clear()
      names.push("{@designs[pack.design].name}-{pack.number}")
    }
  }

  rng.shuffle(edit names)
  names
}

// With so few values, cells often tie or lie right on a limit, and a failure shrinks well.
type Level = Int where 0 <= it <= 7
type Few = Int where 1 <= it <= 3
type Chance = Int where 1 <= it <= 6

// One in six is quarantined.
pub data SmallCell { capacity: Level, resistance: Few, batch: Few, luck: Chance }

pub data SmallDesign {
  quantity: Level,
  series: Few,
  parallel: Few,
  min_capacity: Few,
  refuses_highest: Bool,
  capacity_spread: Level,
  resistance_spread: Few,
  group_spread: Few,
}

pub fn small(cells: [SmallCell], designs: [SmallDesign]) -> Trial {
  Trial {
    cells: List.filled_by(cells.size, at => TestCell {
      id: "c{at}",
      capacity: 1000 * cells[at].capacity,
      resistance: 1000 * cells[at].resistance,
      batch: "B{cells[at].batch}",
      tray: "T",
      slot: "{at}",
      is_quarantined: cells[at].luck == 4,
      age: cells[at].batch,
      place: at,
    }),
    designs: List.filled_by(designs.size, at => TestDesign {
      name: "d{at}",
      quantity: designs[at].quantity,
      series: designs[at].series,
      parallel: designs[at].parallel,
      min_capacity: 1000 * designs[at].min_capacity,
      max_capacity: if designs[at].refuses_highest { 6000 } else { 7000 },
      max_resistance: if designs[at].refuses_highest { 2000 } else { 3000 },
      capacity_spread: 1000 * designs[at].capacity_spread,
      resistance_spread: 1000 * designs[at].resistance_spread,
      group_spread: 1000 * designs[at].group_spread,
    }),
  }
}

// Oldest first. Neither their lengths nor their bytes would put them in this order.
const batches: List<Text> = ["L2026-9", "L2026-10", "m9", "M10", "M10b", "N"]
const dates: List<Text> = ["1999-12-31", "2026-02-28", "2026-12-01", "2027-01-01", "9999-01-01"]

// In the order that a picker comes to them.
const trays: List<Text> = ["Rack-2", "rack-10", "T1", "t2", "T09", "T10"]
const rows_in_tray = "ABCDE"
const slots_in_row = 12

const design_names: List<Text> = ["torch", "e-bike", "drill"]

fn one_of(choices: [Int], edit rng: Rng) -> Int { choices[rng.below(choices.size)] }

// Measurements go up from their base in `count` steps of `size` thousandths. With few steps many
// lie right on a limit, and with steps of 1 many miss one by a thousandth.
data Scale { size: Int, count: Int }

const base_capacity = 2_499_990
const base_resistance = 19_995

// Returns a whole number of steps, from `low` to `high` percent of the way up the scale.
fn Scale.draw(self, low: Int, high: Int, edit rng: Rng) -> Int {
  @size * rng.between(@count * low / 100, @count * high / 100)
}

fn varied_cell(place: Int, has_dates: Bool, scale: Scale, edit rng: Rng) -> TestCell {
  batch = rng.below(batches.size)
  date = rng.below(dates.size)
  row = place / slots_in_row % rows_in_tray.size
  TestCell {
    id: "c{place * 7 % 1000}",
    capacity: base_capacity + scale.draw(0, 100, edit rng),
    resistance: base_resistance + scale.draw(0, 100, edit rng),
    batch: batches[batch],
    tray: trays[place / slots_in_row / rows_in_tray.size],
    slot: "{rows_in_tray[row..row + 1]}{place % slots_in_row + 1}",
    is_quarantined: rng.below(12) == 0,
    made: if has_dates { dates[date] } else { "" },
    age: if has_dates { date } else { batch },
    place,
  }
}

fn varied_design(name: Text, scale: Scale, edit rng: Rng) -> TestDesign {
  TestDesign {
    name,
    quantity: one_of([0, 1, 2, 4, 12, 100], edit rng),
    series: one_of([1, 2, 3, 4, 7, 13], edit rng),
    parallel: one_of([1, 2, 2, 3, 4, 10], edit rng),
    min_capacity: base_capacity + scale.draw(0, 20, edit rng),
    max_capacity: base_capacity + scale.draw(80, 100, edit rng),
    max_resistance: base_resistance + scale.draw(80, 100, edit rng),
    capacity_spread: scale.draw(10, 100, edit rng),
    resistance_spread: scale.draw(20, 100, edit rng),
    group_spread: scale.draw(0, one_of([0, 2, 10, 50], edit rng), edit rng),
  }
}

// Up to 200 cells, listed in no order from several trays, with measurements to three places and
// sometimes dates. Up to three designs, as large as 13s10p, compete for them.
pub fn varied(seed: Int) -> Trial {
  var rng = random.new(seed)
  scale = Scale {
    size: one_of([1, 7, 250, 1000], edit rng),
    count: one_of([10, 50, 5000], edit rng),
  }

  has_dates = rng.chance(0.5)
  all_places = List.filled_by(trays.size * rows_in_tray.size * slots_in_row, place => place)
  var places = rng.sample(all_places, rng.between(20, 200))
  rng.shuffle(edit places)
  cells = places.map(place => varied_cell(place, has_dates, scale, edit rng))
  names = design_names[..one_of([0, 1, 1, 2, 2, 3, 3, 3], edit rng)]
  Trial { cells, designs: names.map(name => varied_design(name, scale, edit rng)) }
}

fn torch(quantity: Int) -> TestDesign {
  TestDesign {
    name: "torch",
    quantity,
    series: 2,
    parallel: 1,
    min_capacity: 2_000_000,
    max_capacity: 3_000_000,
    max_resistance: 30_000,
    capacity_spread: 50_000,
    resistance_spread: 3000,
    group_spread: 2000,
  }
}

// Two or three batches as a steady line makes them: each batch's cells are nearly alike, and the
// batches differ by more than the group spread. More packs are ordered than they can make.
pub fn even_batches(seed: Int) -> Trial {
  var rng = random.new(seed), cells = List<TestCell>()
  scale = Scale { size: 1000, count: one_of([0, 1, 3], edit rng) }
  for batch in 0..rng.between(2, 3) {
    offset = one_of([0, 20_000, 40_000, 60_000], edit rng)
    for _ in 0..rng.between(30, 120) {
      cell = varied_cell(cells.size, false, scale, edit rng)
      cells.push(TestCell {
        ..cell,
        capacity: cell.capacity + offset,
        batch: batches[batch],
        age: batch,
      })
    }
  }

  design = TestDesign {
    ..torch(quantity: 100),
    name: "e-bike",
    series: one_of([4, 7, 10, 13], edit rng),
    parallel: one_of([2, 2, 3], edit rng),
    group_spread: one_of([2000, 5000, 10_000], edit rng),
  }

  Trial { cells, designs: [design] }
}

// Cells with few partners each, and an order for about as many packs as they can make, so that age
// often has to give way.
pub fn barely_enough(seed: Int) -> Trial {
  var rng = random.new(seed)
  cells = List.filled_by(150, place => TestCell {
    ..varied_cell(place, false, Scale { size: 1000, count: 150 }, edit rng),
    resistance: base_resistance,
  })

  Trial { cells, designs: [torch(quantity: rng.between(55, 65))] }
}

// Three packs have lost every cell, and two more are on order. The spares are the uneven remnants
// of three batches.
pub fn recall(seed: Int) -> Trial {
  var rng = random.new(seed), cells = List<TestCell>()
  design = TestDesign {
    ..torch(quantity: 5),
    series: rng.between(4, 13),
    parallel: 2,
    group_spread: 5000,
  }

  size = design.series * design.parallel
  for batch in 0..4 {
    offset = 1000 * rng.below(40)
    count = if batch == 0 { 3 * size } else { rng.between(1, 2 * size) }
    for _ in 0..count {
      cell = varied_cell(cells.size, false, Scale { size: 1000, count: 30 }, edit rng)
      cells.push(TestCell {
        ..cell,
        capacity: cell.capacity + offset,
        resistance: base_resistance + rng.below(4000),
        batch: batches[batch],
        age: batch,
        is_quarantined: batch == 0,
      })
    }
  }

  record = List.filled_by(3, at => TestPack {
    design: 0,
    number: at + 1,
    groups: cells[at * size..(at + 1) * size].chunks(design.parallel)
      .map(group => group.map(cell => cell.id)),
  })

  Trial { cells, designs: [design], record }
}
