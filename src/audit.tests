// Checks a printed plan against the rules in NOTES.md, as someone with only the printout and the
// two input files could. It calls nothing of the program's.
import server/scenarios { CommandResult }
import ./trials { TestCell, TestDesign, Trial, decimal }

// Returns the words that the report has for a cell that the design can't use.
fn refusal(design: TestDesign, cell: TestCell) -> Str? {
  if cell.is_quarantined { return "quarantined" }
  if cell.capacity < design.min_capacity { return "capacity too low" }
  if cell.capacity > design.max_capacity { return "capacity too high" }
  if cell.resistance > design.max_resistance { return "resistance too high" }
  none
}

fn ends_of(values: [Int]) -> (Int, Int) {
  (values.min() else panic("no values"), values.max() else panic("no values"))
}

fn is_within(values: [Int], spread: Int) -> Bool {
  (low, high) = ends_of(values)
  high - low <= spread
}

fn total_of(group: [Int], cells: [TestCell]) -> Int { group.sum(at => cells[at].capacity) }

fn allows(design: TestDesign, groups: [List<Int>], cells: [TestCell]) -> Bool {
  members = groups.flatten()
  groups.size == design.series
    and groups.all(group => group.size == design.parallel)
    and members.all(at => refusal(design, cells[at]) is none)
    and is_within(members.map(at => cells[at].capacity), design.capacity_spread)
    and is_within(members.map(at => cells[at].resistance), design.resistance_spread)
    and is_within(groups.map(group => total_of(group, cells)), design.group_spread)
}

// Returns the leftovers that are among a pack's worth of similar ones, by trying every window of
// capacity and resistance that starts at a cell.
fn with_enough_like(design: TestDesign, left: [Int], cells: [TestCell]) -> Set<Int> {
  width = if design.parallel == 1 {
    min(design.capacity_spread, design.group_spread)
  } else {
    design.capacity_spread
  }

  usable = left.filter(at => refusal(design, cells[at]) is none)
  var found = Set<Int>()
  for x in Set.of(usable.map(at => cells[at].capacity)) {
    strip = usable.filter(at => x <= cells[at].capacity <= x + width)
    for y in Set.of(strip.map(at => cells[at].resistance)) {
      inside = strip.filter(at => y <= cells[at].resistance <= y + design.resistance_spread)
      if inside.size >= design.series * design.parallel { found.extend(inside) }
    }
  }

  found
}

// The design and the cells are given by their positions in the trial.
data PrintedPack { name: Text, design: Int, groups: List<List<Int>> }

// Returns the lines after `start` and before `end`, with one space between their words.
fn lines_between(printout: Str, start: Str, end: Str) -> List<Text> {
  (_, some(rest)) = printout.cut_text("{start}\n") else return []
  lines = rest.cut_text(end).0.lines().filter(line => not line.is_empty() and line != "None.")
  lines.map(line => line.words().list().join(" "))
}

// A table with no rows has no headings either.
fn table_of(headings: Text, rows: List<Text>) -> List<Text> {
  if rows.is_empty() { [] } else { [headings] + rows }
}

// Reads only which cells are in which groups. `check_maps` looks at the rest.
fn read_maps(printout: Str, trial: Trial) -> List<PrintedPack> {
  positions = Map.of_pairs(List.filled_by(trial.cells.size, at => (trial.cells[at].id, at)))
  var packs = List<PrintedPack>()
  for line in lines_between(printout, "ASSEMBLY MAPS", "PICKING ORDER") {
    words = line.words().list()
    if words[0] == "Pack" {
      design = trial.designs.find_where(each => each.name == words[1].cut_last('-').0)
        else panic("{line} names no design")
      packs.push(PrintedPack { name: words[1], design, groups: [] })
    } else if words[0] is not "Group" | "Cell" {
      // A line that has no group number goes on with the group above it.
      edit groups = packs[packs.size - 1].groups
      if words[0].to_int() is not none { groups.push([]) }
      groups[groups.size - 1].append(words.filter_map(word => positions.get(word)))
    }
  }

  packs
}

fn layout(design: TestDesign) -> Text { "{design.series}s{design.parallel}p" }

fn check_orders(printout: Str, issued: [Int], designs: [TestDesign]) {
  var rows = List<Text>()
  for at, design in designs {
    short = design.quantity - issued[at]
    rows.push("{design.name} {layout(design)} {design.quantity} {issued[at]} {short}")
  }

  expect lines_between(printout, "ORDERS", "BATCHES")
    == table_of("Design Layout Ordered Issued Short", rows)
}

// A batch is as old as its oldest cell, and ties go by that cell's line in the file.
fn check_batches(printout: Str, left: [Int], cells: [TestCell]) {
  var rows = List<((Int, Int), Text)>()
  for batch in Set.of(cells.map(cell => cell.batch)) {
    members = List.filled_by(cells.size, at => at).filter(at => cells[at].batch == batch)
    oldest = members.map(at => (cells[at].age, at)).min() else panic("a batch has a cell")
    left_count = members.count(at => left.has(at))
    rows.push((oldest, "{batch} {members.size} {members.size - left_count} {left_count}"))
  }

  expect lines_between(printout, "BATCHES, OLDEST FIRST", "ASSEMBLY MAPS")
    == table_of("Batch Cells Packed Left over", rows.sorted().map(row => row.1))
}

fn spread_line(title: Str, values: [Int], unit: Str, allowed: Int) -> Text {
  (low, high) = ends_of(values)
  "{title}: {decimal(low)} to {decimal(high)} {unit}, "
    + "spread {decimal(high - low)} ({decimal(allowed)} allowed)"
}

fn map_of(pack: PrintedPack, number: Int, design: TestDesign, cells: [TestCell]) -> List<Text> {
  totals = pack.groups.map(group => total_of(group, cells))
  capacities = pack.groups.flatten().map(at => cells[at].capacity)
  resistances = pack.groups.flatten().map(at => cells[at].resistance)
  var lines: List<Text> = [
    "Pack {design.name}-{number} ({layout(design)})",
    spread_line("Group totals", totals, "mAh", design.group_spread),
    spread_line("Cell capacities", capacities, "mAh", design.capacity_spread),
    spread_line("Cell resistances", resistances, "mOhm", design.resistance_spread),
    "Group Total mAh Cells",
  ]
  for group_at, group in pack.groups {
    var start = "{group_at + 1} {decimal(totals[group_at])} "
    for some_cells in group.chunks(8) {
      lines.push(start + some_cells.map(at => cells[at].id).join(" "))
      start = ""
    }
  }

  lines
}

fn check_maps(printout: Str, packs: [PrintedPack], trial: Trial) {
  var lines = List<Text>()
  for design_at, design in trial.designs {
    for at, pack in packs.filter(each => each.design == design_at) {
      lines.append(map_of(pack, at + 1, design, trial.cells))
    }
  }

  expect lines_between(printout, "ASSEMBLY MAPS", "PICKING ORDER") == lines
}

fn check_picking_order(printout: Str, packs: [PrintedPack], cells: [TestCell]) {
  var picks = List<(Int, Text)>()
  for pack in packs {
    for group_at, group in pack.groups {
      for cell in group.map(at => cells[at]) {
        picks.push((cell.place, "{cell.tray} {cell.slot} {cell.id} {pack.name} {group_at + 1}"))
      }
    }
  }

  expect lines_between(printout, "PICKING ORDER", "LEFT OVER")
    == table_of("Tray Slot Cell Pack Group", picks.sorted().map(pick => pick.1))
}

// Returns one design's reason for each leftover.
fn reasons_of(design: TestDesign, issued: Int, left: [Int], cells: [TestCell]) -> List<Text> {
  matchable = with_enough_like(design, left, cells)
  left.map(at => {
    words = refusal(design, cells[at]) else {
      if issued == design.quantity {
        "not needed"
      } else if matchable.has(at) {
        "no balanced groups found"
      } else {
        "too few similar cells left"
      }
    }

    "{words}"
  })
}

// Puts a cell's reason for each design together, as "why" or "why (a, c); other (b)".
fn explanation(cell: TestCell, reasons: [Text], designs: [TestDesign]) -> Text {
  if designs.is_empty() {
    return if cell.is_quarantined { "quarantined" } else { "not needed" }
  }

  if reasons.all(reason => reason == reasons[0]) { return reasons[0] }

  var parts = List<Text>()
  for reason in reasons {
    sharing = List.filled_by(designs.size, at => at).filter(at => reasons[at] == reason)
    _ = parts.push_unique("{reason} ({sharing.map(at => designs[at].name).join(", ")})")
  }

  parts.join("; ")
}

fn check_leftovers(printout: Str, left: [Int], issued: [Int], trial: Trial) {
  by_design = List.filled_by(
    trial.designs.size,
    at => reasons_of(trial.designs[at], issued[at], left, trial.cells),
  )
  var rows = List<Text>(), whys = List<Text>()
  for at, cell in left.map(position => trial.cells[position]) {
    why = explanation(cell, by_design.map(reasons => reasons[at]), trial.designs)
    measured = "{decimal(cell.capacity)} {decimal(cell.resistance)}"
    rows.push("{cell.tray} {cell.slot} {cell.id} {cell.batch} {measured} {why}")
    whys.push(why)
  }

  // The commonest reason comes first, and ties go by the cell that a picker comes to sooner.
  counts = Set.of(whys).keys().map(why => (whys.count(other => other == why), why))
  tally = counts.sorted_by(each => -each.0).map(((count, why)) => "{count} {why}")
  expect lines_between(printout, "LEFT OVER", "no end")
    == table_of("Cells Reason", tally) + table_of("Tray Slot Cell Batch mAh mOhm Reason", rows)
}

// Tries each leftover cell in the place of each newer one.
fn check_ages(left: [Int], packs: [PrintedPack], trial: Trial) {
  for pack in packs {
    design = trial.designs[pack.design]
    usable = left.filter(at => refusal(design, trial.cells[at]) is none)
    for newer in pack.groups.flatten() {
      for older in usable.filter(at => trial.cells[at].age < trial.cells[newer].age) {
        swapped = pack.groups.map(group => group.map(at => if at == newer { older } else { at }))
        expect not allows(design, swapped, trial.cells)
      }
    }
  }
}

// Cells that are all within the group spread of each other can always be balanced.
fn are_sure_to_make_a_pack(design: TestDesign, left: [Int], cells: [TestCell]) -> Bool {
  width = min(design.capacity_spread, design.group_spread)
  not with_enough_like(TestDesign { ..design, capacity_spread: width }, left, cells).is_empty()
}

fn check_none_stranded(left: [Int], issued: [Int], trial: Trial) {
  for at, design in trial.designs {
    expect issued[at] == design.quantity or not are_sure_to_make_a_pack(design, left, trial.cells)
  }
}

// No pack is issued in place of one whose cells are all older.
fn check_no_older_pack(left: [Int], packs: [PrintedPack], trial: Trial) {
  for pack in packs {
    (oldest, _) = ends_of(pack.groups.flatten().map(at => trial.cells[at].age))
    older = left.filter(at => trial.cells[at].age < oldest)
    expect not are_sure_to_make_a_pack(trial.designs[pack.design], older, trial.cells)
  }
}

fn check_ending(outcome: CommandResult, issued: [Int], designs: [TestDesign]) {
  var short = List<Text>()
  for at, design in designs {
    expect issued[at] <= design.quantity
    missing = design.quantity - issued[at]
    if missing > 0 { short.push("{design.name} by {missing}") }
  }

  if short.is_empty() {
    expect outcome.exit_code == 0 and outcome.stderr == ""
  } else {
    expect outcome.exit_code == 1
    expect outcome.stderr == "cellmatch: orders are short: {short.join(", ")}\n"
  }
}

// Which cells are in which groups is the program's choice. Every other word follows from that.
pub fn check_plan(outcome: CommandResult, trial: Trial) {
  packs = read_maps(outcome.stdout, trial)
  used = packs.flat_map(pack => pack.groups.flatten())
  left = List
    .filled_by(trial.cells.size, at => at)
    .filter(at => not used.has(at))
    .sorted_by(at => trial.cells[at].place)
  issued = List.filled_by(trial.designs.size, at => packs.count(pack => pack.design == at))

  expect Set.of(used).size == used.size
  expect packs.all(pack => allows(trial.designs[pack.design], pack.groups, trial.cells))
  check_ages(left, packs, trial)
  check_no_older_pack(left, packs, trial)
  check_none_stranded(left, issued, trial)

  check_orders(outcome.stdout, issued, trial.designs)
  check_batches(outcome.stdout, left, trial.cells)
  check_maps(outcome.stdout, packs, trial)
  check_picking_order(outcome.stdout, packs, trial.cells)
  check_leftovers(outcome.stdout, left, issued, trial)
  check_ending(outcome, issued, trial.designs)
}
