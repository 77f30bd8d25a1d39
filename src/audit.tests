// Checks a printed plan against the rules in NOTES.md, as someone with only the printout and the
// two input files could. It calls nothing of the program's.

type Level = Int where 0 <= it <= 7
type Few = Int where 1 <= it <= 3
type Chance = Int where 1 <= it <= 6

// A cell's id and its slot are both its position in the list. One in six is quarantined.
pub data TestCell { capacity: Level, resistance: Few, batch: Few, luck: Chance }

pub data TestDesign {
  quantity: Level,
  series: Few,
  parallel: Few,
  min_capacity: Few,
  refuses_highest: Bool,
  capacity_spread: Level,
  resistance_spread: Few,
  group_spread: Few,
}

pub fn cells_file(cells: [TestCell]) -> Text {
  var text = "id,capacity_mah,resistance_mohm,batch,tray,slot,quarantined\n"
  for at, cell in cells {
    flag = if cell.is_quarantined() { "yes" } else { "no" }
    text.add("{at},{cell.capacity},{cell.resistance},B{cell.batch},T,{at},{flag}\n")
  }

  text
}

pub fn designs_file(designs: [TestDesign]) -> Text {
  var text = "design,quantity,series,parallel,min_cell_mah,max_cell_mah,max_cell_mohm,"
    + "cell_spread_mah,cell_spread_mohm,group_spread_mah\n"
  for at, design in designs {
    text.add("{at},{design.quantity},{design.series},{design.parallel},{design.min_capacity},")
    text.add(if design.refuses_highest { "6,2," } else { "7,3," })
    text.add("{design.capacity_spread},{design.resistance_spread},{design.group_spread}\n")
  }

  text
}

fn TestCell.is_quarantined(self) -> Bool { @luck == 4 }

// Returns the words that the report has for a cell that the design can't use.
fn TestDesign.refusal(self, cell: TestCell) -> Str? {
  if cell.is_quarantined() { return "quarantined" }
  if cell.capacity < @min_capacity { return "capacity too low" }
  if @refuses_highest and cell.capacity == 7 { return "capacity too high" }
  if @refuses_highest and cell.resistance == 3 { return "resistance too high" }
  none
}

fn is_within(values: [Int], spread: Int) -> Bool {
  values.all(a => values.all(b => a - b <= spread))
}

fn TestDesign.allows(self, groups: [List<Int>], cells: [TestCell]) -> Bool {
  members = groups.flatten().map(id => cells[id])
  groups.size == @series
    and groups.all(group => group.size == @parallel)
    and members.all(cell => @refusal(cell) is none)
    and is_within(members.map(cell => Int(cell.capacity)), @capacity_spread)
    and is_within(members.map(cell => Int(cell.resistance)), @resistance_spread)
    and is_within(groups.map(group => group.sum(id => Int(cells[id].capacity))), @group_spread)
}

// Tries every window of capacity and resistance that holds the cell.
fn TestDesign.has_enough_like(self, cell: TestCell, others: [TestCell]) -> Bool {
  width = if @parallel == 1 { min(@capacity_spread, @group_spread) } else { @capacity_spread }
  for x in cell.capacity - width..=cell.capacity {
    for y in cell.resistance - @resistance_spread..=cell.resistance {
      inside = others.count(other => {
        @refusal(other) is none
          and x <= other.capacity <= x + width
          and y <= other.resistance <= y + @resistance_spread
      })

      if inside >= @series * @parallel { return true }
    }
  }

  false
}

data PrintedPack { name: Text, design: Int, groups: List<List<Int>> }

fn number(word: Str) -> Int {
  word.to_int() else panic("expected a number, but got {word}")
}

fn lines_between(printout: Str, start: Str, end: Str) -> List<Str> {
  (_, some(rest)) = printout.cut_text("{start}\n") else return []
  rest.cut_text(end).0.lines().filter(line => not line.is_empty() and line != "None.")
}

fn read_maps(printout: Str, cells: [TestCell]) -> List<PrintedPack> {
  var packs = List<PrintedPack>()
  for line in lines_between(printout, "ASSEMBLY MAPS", "PICKING ORDER") {
    words = line.words().list()
    if words[0] == "Pack" {
      packs.push(PrintedPack { name: words[1], design: number(words[1].cut('-').0), groups: [] })
    } else if words[0].to_int() is some(group_number) {
      edit groups = packs[packs.size - 1].groups
      group = words[2..].map(word => number(word))
      expect number(words[1]) == group.sum(id => Int(cells[id].capacity))
      groups.push(group)
      expect group_number == groups.size
    }
  }

  packs
}

fn check_picking_order(printout: Str, packs: [PrintedPack]) {
  var picks = List<(Int, Text)>()
  for pack in packs {
    for at, group in pack.groups {
      for id in group { picks.push((id, "T {id} {id} {pack.name} {at + 1}")) }
    }
  }

  printed =
    lines_between(printout, "PICKING ORDER", "LEFT OVER").filter(line => line.starts_with("T "))
  expect printed.map(line => line.words().list().join(" ")) == picks.sorted().map(pick => pick.1)
}

// Returns the reason for one design, out of "why" or "why (0, 2); other (1)".
fn reason_for(design: Int, explanation: Str) -> Str {
  for part in explanation.split_text("; ") {
    (words, some(names)) = part.cut_text(" (") else return part
    if names.trim_suffix(")").split_text(", ").has("{design}") { return words }
  }

  "missing"
}

fn check_leftovers(
  printout: Str,
  left: [Int],
  cells: [TestCell],
  designs: [TestDesign],
  packs: [PrintedPack],
) {
  rows = lines_between(printout, "LEFT OVER", "no end").filter(line => line.starts_with("T "))
  expect rows.map(row => number(row.words().list()[2])) == left.list()
  for at, id in left {
    explanation = rows[at].words().list()[6..].join(" ")
    for name, design in designs {
      expected = design.refusal(cells[id]) else {
        if packs.count(pack => pack.design == name) == design.quantity {
          "not needed"
        } else if design.has_enough_like(cells[id], left.map(other => cells[other])) {
          "no balanced groups found"
        } else {
          "too few similar cells left"
        }
      }

      expect reason_for(name, explanation) == expected
    }
  }
}

// Tries each leftover cell in the place of each newer one.
fn check_ages(left: [Int], cells: [TestCell], designs: [TestDesign], packs: [PrintedPack]) {
  for pack in packs {
    for newer in pack.groups.flatten() {
      for older in left.filter(id => cells[id].batch < cells[newer].batch) {
        swapped = pack.groups.map(group => group.map(id => if id == newer { older } else { id }))
        expect not designs[pack.design].allows(swapped, cells)
      }
    }
  }
}

pub fn check_plan(printout: Str, exit_code: Int, cells: [TestCell], designs: [TestDesign]) {
  packs = read_maps(printout, cells)
  used = packs.flat_map(pack => pack.groups.flatten())
  expect Set.of(used).size == used.size
  expect packs.all(pack => designs[pack.design].allows(pack.groups, cells))

  shortfalls = List.filled_by(
    designs.size,
    at => designs[at].quantity - packs.count(pack => pack.design == at),
  )
  expect shortfalls.all(shortfall => shortfall >= 0)
  expect exit_code == if shortfalls.sum() == 0 { 0 } else { 1 }

  check_picking_order(printout, packs)
  left = List.filled_by(cells.size, id => id).filter(id => not used.has(id))
  check_leftovers(printout, left, cells, designs, packs)
  check_ages(left, cells, designs, packs)
}
