// Checks a printed plan against the rules in NOTES.md, as someone with only the printout and the
// input files could. It calls nothing of the program's.
import server/scenarios { CommandResult }
import ./trials { TestCell, TestDesign, TestPack, Trial, decimal }

// Returns the words that the report has for a cell that the design can't use.
fn refusal(design: TestDesign, cell: TestCell) -> Str? {
  if cell.is_quarantined { return "quarantined" }
  if cell.capacity < design.min_capacity { return "capacity too low" }
  if cell.capacity > design.max_capacity { return "capacity too high" }
  if cell.resistance > design.max_resistance { return "resistance too high" }
  none
}

fn ends_of(values: [Int]) -> (Int, Int) {
  (values.min() else panic("no values"), values.max() else panic("no values"))
}

fn is_within(values: [Int], spread: Int) -> Bool {
  (low, high) = ends_of(values)
  high - low <= spread
}

fn total_of(group: [Int], cells: [TestCell]) -> Int { group.sum(at => cells[at].capacity) }

fn allows(design: TestDesign, groups: [List<Int>], cells: [TestCell]) -> Bool {
  members = groups.flatten()
  groups.size == design.series
    and groups.all(group => group.size == design.parallel)
    and members.all(at => refusal(design, cells[at]) is none)
    and is_within(members.map(at => cells[at].capacity), design.capacity_spread)
    and is_within(members.map(at => cells[at].resistance), design.resistance_spread)
    and is_within(groups.map(group => total_of(group, cells)), design.group_spread)
}

// Returns the leftovers that are among a pack's worth of similar ones, by trying every window of
// capacity and resistance that starts at a cell.
fn with_enough_like(design: TestDesign, left: [Int], cells: [TestCell]) -> Set<Int> {
  width = if design.parallel == 1 {
    min(design.capacity_spread, design.group_spread)
  } else {
    design.capacity_spread
  }

  usable = left.filter(at => refusal(design, cells[at]) is none)
  var found = Set<Int>()
  for x in Set.of(usable.map(at => cells[at].capacity)) {
    strip = usable.filter(at => x <= cells[at].capacity <= x + width)
    for y in Set.of(strip.map(at => cells[at].resistance)) {
      inside = strip.filter(at => y <= cells[at].resistance <= y + design.resistance_spread)
      if inside.size >= design.series * design.parallel { found.extend(inside) }
    }
  }

  found
}

// The design and the cells are given by their positions in the trial.
data ListedPack { name: Text, design: Int, number: Int, groups: List<List<Int>> }

// Returns the lines after `start` and before `end`, with one space between their words.
fn lines_between(printout: Str, start: Str, end: Str) -> List<Text> {
  (_, some(rest)) = printout.cut_text("{start}\n") else return []
  lines = rest.cut_text(end).0.lines().filter(line => not line.is_empty() and line != "None.")
  lines.map(line => line.words().list().join(" "))
}

// A table with no rows has no headings either.
fn table_of(headings: Text, rows: List<Text>) -> List<Text> {
  if rows.is_empty() { [] } else { [headings] + rows }
}

// Reads only which cells are in which groups. `check_maps` looks at the rest.
fn read_maps(printout: Str, trial: Trial) -> List<ListedPack> {
  positions = Map.of_pairs(List.filled_by(trial.cells.size, at => (trial.cells[at].id, at)))
  var packs = List<ListedPack>()
  for line in lines_between(printout, "ASSEMBLY MAPS", "PICKING ORDER") {
    words = line.words().list()
    if words[0] == "Pack" {
      design = trial.designs.find_where(each => each.name == words[1].cut_last('-').0)
        else panic("{line} names no design")
      number = words[1].cut_last('-').1?.to_int() else panic("{line} has no number")
      packs.push(ListedPack { name: words[1], design, number, groups: [] })
    } else if words[0] is not "Group" | "Cell" {
      // A line that has no group number goes on with the group above it.
      edit groups = packs[packs.size - 1].groups
      if words[0].to_int() is not none { groups.push([]) }
      groups[groups.size - 1].append(words.filter_map(word => positions.get(word)))
    }
  }

  packs
}

fn layout(design: TestDesign) -> Text { "{design.series}s{design.parallel}p" }

fn check_orders(printout: Str, issued: [Int], designs: [TestDesign]) {
  var rows = List<Text>()
  for at, design in designs {
    short = design.quantity - issued[at]
    rows.push("{design.name} {layout(design)} {design.quantity} {issued[at]} {short}")
  }

  expect lines_between(printout, "ORDERS", "BATCHES")
    == table_of("Design Layout Ordered Issued Short", rows)
}

// A batch is as old as its oldest cell, and ties go by that cell's line in the file.
fn check_batches(printout: Str, left: [Int], cells: [TestCell], next_section: Str) {
  var rows = List<((Int, Int), Text)>()
  for batch in Set.of(cells.map(cell => cell.batch)) {
    members = List.filled_by(cells.size, at => at).filter(at => cells[at].batch == batch)
    oldest = members.map(at => (cells[at].age, at)).min() else panic("a batch has a cell")
    left_count = members.count(at => left.has(at))
    rows.push((oldest, "{batch} {members.size} {members.size - left_count} {left_count}"))
  }

  expect lines_between(printout, "BATCHES, OLDEST FIRST", next_section)
    == table_of("Batch Cells Packed Left over", rows.sorted().map(row => row.1))
}

fn spread_line(title: Str, values: [Int], unit: Str, allowed: Int) -> Text {
  (low, high) = ends_of(values)
  "{title}: {decimal(low)} to {decimal(high)} {unit}, "
    + "spread {decimal(high - low)} ({decimal(allowed)} allowed)"
}

fn map_of(pack: ListedPack, design: TestDesign, cells: [TestCell]) -> List<Text> {
  totals = pack.groups.map(group => total_of(group, cells))
  capacities = pack.groups.flatten().map(at => cells[at].capacity)
  resistances = pack.groups.flatten().map(at => cells[at].resistance)
  var lines: List<Text> = [
    "Pack {design.name}-{pack.number} ({layout(design)})",
    spread_line("Group totals", totals, "mAh", design.group_spread),
    spread_line("Cell capacities", capacities, "mAh", design.capacity_spread),
    spread_line("Cell resistances", resistances, "mOhm", design.resistance_spread),
    "Group Total mAh Cells",
  ]
  for group_at, group in pack.groups {
    var start = "{group_at + 1} {decimal(totals[group_at])} "
    for some_cells in group.chunks(8) {
      lines.push(start + some_cells.map(at => cells[at].id).join(" "))
      start = ""
    }
  }

  lines
}

fn check_maps(printout: Str, packs: [ListedPack], trial: Trial) {
  var lines = List<Text>()
  for pack in packs.sorted_by(each => (each.design, each.number)) {
    lines.append(map_of(pack, trial.designs[pack.design], trial.cells))
  }

  expect lines_between(printout, "ASSEMBLY MAPS", "PICKING ORDER") == lines
}

fn check_picking_order(printout: Str, packs: [ListedPack], chosen: [Int], cells: [TestCell]) {
  var picks = List<(Int, Text)>()
  for pack in packs {
    for group_at, group in pack.groups {
      for cell in group.filter(at => chosen.has(at)).map(at => cells[at]) {
        picks.push((cell.place, "{cell.tray} {cell.slot} {cell.id} {pack.name} {group_at + 1}"))
      }
    }
  }

  expect lines_between(printout, "PICKING ORDER", "LEFT OVER")
    == table_of("Tray Slot Cell Pack Group", picks.sorted().map(pick => pick.1))
}

// Returns one design's reason for each leftover.
fn reasons_of(design: TestDesign, made: Int, left: [Int], cells: [TestCell]) -> List<Text> {
  matchable = with_enough_like(design, left, cells)
  left.map(at => {
    words = refusal(design, cells[at]) else {
      if made == design.quantity {
        "not needed"
      } else if matchable.has(at) {
        "no balanced groups found"
      } else {
        "too few similar cells left"
      }
    }

    "{words}"
  })
}

// Puts a cell's reason for each design together, as "why" or "why (a, c); other (b)".
fn explanation(cell: TestCell, reasons: [Text], designs: [TestDesign]) -> Text {
  if designs.is_empty() {
    return if cell.is_quarantined { "quarantined" } else { "not needed" }
  }

  if reasons.all(reason => reason == reasons[0]) { return reasons[0] }

  var parts = List<Text>()
  for reason in reasons {
    sharing = List.filled_by(designs.size, at => at).filter(at => reasons[at] == reason)
    _ = parts.push_unique("{reason} ({sharing.map(at => designs[at].name).join(", ")})")
  }

  parts.join("; ")
}

fn check_leftovers(printout: Str, left: [Int], made: [Int], trial: Trial) {
  by_design = List.filled_by(
    trial.designs.size,
    at => reasons_of(trial.designs[at], made[at], left, trial.cells),
  )
  var rows = List<Text>(), whys = List<Text>()
  for at, cell in left.map(position => trial.cells[position]) {
    why = explanation(cell, by_design.map(reasons => reasons[at]), trial.designs)
    measured = "{decimal(cell.capacity)} {decimal(cell.resistance)}"
    rows.push("{cell.tray} {cell.slot} {cell.id} {cell.batch} {measured} {why}")
    whys.push(why)
  }

  // The commonest reason comes first, and ties go by the cell that a picker comes to sooner.
  counts = Set.of(whys).keys().map(why => (whys.count(other => other == why), why))
  tally = counts.sorted_by(each => -each.0).map(((count, why)) => "{count} {why}")
  expect lines_between(printout, "LEFT OVER", "no end")
    == table_of("Cells Reason", tally) + table_of("Tray Slot Cell Batch mAh mOhm Reason", rows)
}

// Tries each leftover cell in the place of each newer one that this run chose.
fn check_ages(left: [Int], packs: [ListedPack], chosen: [Int], trial: Trial) {
  for pack in packs {
    design = trial.designs[pack.design]
    usable = left.filter(at => refusal(design, trial.cells[at]) is none)
    for newer in pack.groups.flatten().filter(at => chosen.has(at)) {
      for older in usable.filter(at => trial.cells[at].age < trial.cells[newer].age) {
        swapped = pack.groups.map(group => group.map(at => if at == newer { older } else { at }))
        expect not allows(design, swapped, trial.cells)
      }
    }
  }
}

// Cells that are all within the group spread of each other can always be balanced.
fn are_sure_to_make_a_pack(design: TestDesign, left: [Int], cells: [TestCell]) -> Bool {
  width = min(design.capacity_spread, design.group_spread)
  not with_enough_like(TestDesign { ..design, capacity_spread: width }, left, cells).is_empty()
}

fn check_none_stranded(left: [Int], made: [Int], trial: Trial) {
  for at, design in trial.designs {
    expect made[at] == design.quantity or not are_sure_to_make_a_pack(design, left, trial.cells)
  }
}

// No pack is issued in place of one whose cells are all older.
fn check_no_older_pack(left: [Int], packs: [ListedPack], trial: Trial) {
  for pack in packs {
    (oldest, _) = ends_of(pack.groups.flatten().map(at => trial.cells[at].age))
    older = left.filter(at => trial.cells[at].age < oldest)
    expect not are_sure_to_make_a_pack(trial.designs[pack.design], older, trial.cells)
  }
}

fn check_priority(new_packs: [ListedPack], held: [ListedPack], made: [Int], trial: Trial) {
  lost = held.filter(pack => pack.groups.flatten().all(at => trial.cells[at].is_quarantined))
  for pack in new_packs {
    expect not lost.any(other => other.design == pack.design)
    for at, earlier in trial.designs[..pack.design] {
      expect made[at] == earlier.quantity or not allows(earlier, pack.groups, trial.cells)
    }
  }
}

fn check_ending(outcome: CommandResult, issued: [Int], designs: [TestDesign]) {
  var short = List<Text>()
  for at, design in designs {
    expect issued[at] <= design.quantity
    missing = design.quantity - issued[at]
    if missing > 0 { short.push("{design.name} by {missing}") }
  }

  if short.is_empty() {
    expect outcome.exit_code == 0 and outcome.stderr == ""
  } else {
    expect outcome.exit_code == 1
    expect outcome.stderr == "cellmatch: orders are short: {short.join(", ")}\n"
  }
}

// Returns the recorded packs that haven't shipped or been dismantled.
fn unshipped_packs(trial: Trial) -> List<ListedPack> {
  var packs = List<ListedPack>()
  for pack in trial.record else [] {
    groups = pack.groups.map(
      group => group.filter_map(id => trial.cells.find_where(cell => cell.id == id))
    )
    if groups.flatten().is_empty() { continue }
    name = "{trial.designs[pack.design].name}-{pack.number}"
    packs.push(ListedPack { name, design: pack.design, number: pack.number, groups })
  }

  packs
}

// Tries each free cell in the place of a pack's only failed one.
fn best_replacement(failed: Int, pack: ListedPack, free: [Int], trial: Trial) -> Int? {
  cells = trial.cells
  var fitting = List<(Int, Int, Int, Int)>()
  for spare in free {
    groups = pack.groups.map(group => group.map(at => if at == failed { spare } else { at }))
    if not allows(trial.designs[pack.design], groups, cells) { continue }
    (low, high) = ends_of(groups.map(group => total_of(group, cells)))
    fitting.push((cells[spare].age, high - low, cells[spare].place, spare))
  }

  fitting.min().map(best => best.3)
}

// Checks that just the failed cells were replaced, by free ones, and returns a line for each.
fn check_repair(was: ListedPack, now: ListedPack, free: [Int], cells: [TestCell]) -> List<Text> {
  var lines = List<Text>()
  for group_at, group in was.groups {
    for at, before in group {
      after = now.groups[group_at][at]
      if cells[before].is_quarantined {
        expect free.has(after)
        lines.push("{was.name} group {group_at + 1}: {cells[before].id} out, {cells[after].id} in")
      } else {
        expect after == before
      }
    }
  }

  lines
}

fn check_repairs(printout: Str, mapped: [ListedPack], take free: List<Int>, trial: Trial) {
  var lines = List<Text>()
  for was in unshipped_packs(trial) {
    failed = was.groups.flatten().filter(at => trial.cells[at].is_quarantined)
    var taken = List<Int>()
    if mapped.first_where(pack => pack.name == was.name) is some(now) {
      expect not failed.is_empty()
      lines.append(check_repair(was, now, free, trial.cells))
      taken = now.groups.flatten().filter(at => free.has(at))
    } else if not allows(trial.designs[was.design], was.groups, trial.cells) {
      lines.push("{was.name} on hold")
    }

    if failed is [only] {
      expect taken.first() == best_replacement(only, was, free, trial)
    }

    free.retain(at => not taken.has(at))
  }

  expect lines_between(printout, "REPAIRS", "ASSEMBLY MAPS") == lines
}

// Checks that the new packs are numbered on from the recorded ones, and returns the count of both,
// less those that are dismantled.
fn check_numbers(design: Int, new_packs: [ListedPack], record: [TestPack]) -> Int {
  earlier = record.filter(pack => pack.design == design).map(pack => pack.number)
  numbers = new_packs.filter(pack => pack.design == design).map(pack => pack.number)
  expect numbers == List.filled_by(numbers.size, at => (earlier.max() else 0) + at + 1)
  record.count(pack => pack.design == design and not pack.groups.is_empty()) + numbers.size
}

// Which cells are in which groups is the program's choice. Every other word follows from that.
pub fn check_plan(outcome: CommandResult, trial: Trial) {
  recorded = unshipped_packs(trial)
  mapped = read_maps(outcome.stdout, trial)
  new_packs = mapped.filter(pack => not recorded.any(other => other.name == pack.name))
  unchanged = recorded.filter(pack => not mapped.any(other => other.name == pack.name))
  held = unchanged.filter(pack => not allows(trial.designs[pack.design], pack.groups, trial.cells))

  listed = List.filled_by(trial.cells.size, at => Int(at)).sorted_by(at => trial.cells[at].place)
  reserved = recorded.flat_map(pack => pack.groups.flatten())
  used = (mapped + unchanged).flat_map(pack => pack.groups.flatten())
  chosen = used.filter(at => not reserved.has(at))
  left = listed.filter(at => not used.has(at))
  made =
    List.filled_by(trial.designs.size, at => check_numbers(at, new_packs, trial.record else []))
  issued = List.filled_by(made.size, at => made[at] - held.count(pack => pack.design == at))

  expect Set.of(used).size == used.size
  expect Set.of(mapped.map(pack => pack.name)).size == mapped.size
  expect mapped.all(pack => allows(trial.designs[pack.design], pack.groups, trial.cells))
  for at, design in trial.designs { expect made[at] <= design.quantity }
  check_ages(left, mapped, chosen, trial)
  check_no_older_pack(left, new_packs, trial)
  check_none_stranded(left, made, trial)
  check_priority(new_packs, held, made, trial)

  check_orders(outcome.stdout, issued, trial.designs)
  check_batches(
    outcome.stdout,
    left,
    trial.cells,
    if trial.record is none { "ASSEMBLY MAPS" } else { "REPAIRS" },
  )
  check_repairs(outcome.stdout, mapped, listed.filter(at => not reserved.has(at)), trial)
  check_maps(outcome.stdout, mapped, trial)
  check_picking_order(outcome.stdout, mapped, chosen, trial.cells)
  check_leftovers(outcome.stdout, left, made, trial)
  check_ending(outcome, issued, trial.designs)
}

// Returns the record that should be saved with this plan.
pub fn record_after(printout: Str, trial: Trial) -> List<TestPack> {
  var packs: List<TestPack> = trial.record else []
  for mapped in read_maps(printout, trial) {
    packs.retain(pack => (pack.design, pack.number) != (mapped.design, mapped.number))
    groups = mapped.groups.map(group => group.map(at => trial.cells[at].id))
    packs.push(TestPack { design: mapped.design, number: mapped.number, groups })
  }

  packs.sorted_by(pack => (pack.design, pack.number))
}
