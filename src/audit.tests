// Checks a printed plan against the rules in NOTES.md, as someone with only the printout and the
// two input files could. It calls nothing of the program's.
import ./trials { TestCell, TestDesign, Trial, decimal }

// Returns the words that the report has for a cell that the design can't use.
fn refusal(design: TestDesign, cell: TestCell) -> Str? {
  if cell.is_quarantined { return "quarantined" }
  if cell.capacity < design.min_capacity { return "capacity too low" }
  if cell.capacity > design.max_capacity { return "capacity too high" }
  if cell.resistance > design.max_resistance { return "resistance too high" }
  none
}

fn ends_of(values: [Int]) -> (Int, Int) {
  (values.min() else panic("no values"), values.max() else panic("no values"))
}

fn is_within(values: [Int], spread: Int) -> Bool {
  (low, high) = ends_of(values)
  high - low <= spread
}

fn total_of(group: [Int], cells: [TestCell]) -> Int { group.sum(at => cells[at].capacity) }

fn allows(design: TestDesign, groups: [List<Int>], cells: [TestCell]) -> Bool {
  members = groups.flatten()
  groups.size == design.series
    and groups.all(group => group.size == design.parallel)
    and members.all(at => refusal(design, cells[at]) is none)
    and is_within(members.map(at => cells[at].capacity), design.capacity_spread)
    and is_within(members.map(at => cells[at].resistance), design.resistance_spread)
    and is_within(groups.map(group => total_of(group, cells)), design.group_spread)
}

// Returns the leftovers that are among a pack's worth of similar ones, by trying every window of
// capacity and resistance that starts at a cell.
fn with_enough_like(design: TestDesign, left: [Int], cells: [TestCell]) -> Set<Int> {
  width = if design.parallel == 1 {
    min(design.capacity_spread, design.group_spread)
  } else {
    design.capacity_spread
  }

  usable = left.filter(at => refusal(design, cells[at]) is none)
  var found = Set<Int>()
  for x in Set.of(usable.map(at => cells[at].capacity)) {
    strip = usable.filter(at => x <= cells[at].capacity <= x + width)
    for y in Set.of(strip.map(at => cells[at].resistance)) {
      inside = strip.filter(at => y <= cells[at].resistance <= y + design.resistance_spread)
      if inside.size >= design.series * design.parallel { found.extend(inside) }
    }
  }

  found
}

// The design and the cells are given by their positions in the trial.
data PrintedPack { name: Text, design: Int, groups: List<List<Int>> }

// Returns the lines after `start` and before `end`, with one space between their words.
fn lines_between(printout: Str, start: Str, end: Str) -> List<Text> {
  (_, some(rest)) = printout.cut_text("{start}\n") else return []
  lines = rest.cut_text(end).0.lines().filter(line => not line.is_empty() and line != "None.")
  lines.map(line => line.words().list().join(" "))
}

fn read_maps(printout: Str, trial: Trial) -> List<PrintedPack> {
  positions = Map.of_pairs(List.filled_by(trial.cells.size, at => (trial.cells[at].id, at)))
  var packs = List<PrintedPack>(), totals = List<Text>()
  for line in lines_between(printout, "ASSEMBLY MAPS", "PICKING ORDER") {
    words = line.words().list()
    if words[0] == "Pack" {
      design = trial.designs.find_where(each => each.name == words[1].cut_last('-').0)
        else panic("{line} names no design")
      packs.push(PrintedPack { name: words[1], design, groups: [] })
    } else if words[0] is not "Group" | "Cell" {
      // A line that has no group number goes on with the group above it.
      edit groups = packs[packs.size - 1].groups
      var ids = words[..]
      if words[0].to_int() is some(group_number) {
        groups.push([])
        totals.push(words[1])
        ids = words[2..]
        expect group_number == groups.size
      }

      groups[groups.size - 1].append(ids.map(id => positions[id]))
    }
  }

  expect totals
    == packs.flat_map(pack => pack.groups.map(group => decimal(total_of(group, trial.cells))))

  packs
}

fn check_picking_order(printout: Str, packs: [PrintedPack], cells: [TestCell]) {
  var picks = List<(Int, Text)>()
  for pack in packs {
    for group_at, group in pack.groups {
      for cell in group.map(at => cells[at]) {
        picks.push((cell.place, "{cell.tray} {cell.slot} {cell.id} {pack.name} {group_at + 1}"))
      }
    }
  }

  printed = lines_between(printout, "PICKING ORDER", "LEFT OVER")
  expect printed.filter(line => not line.starts_with("Tray")) == picks.sorted().map(pick => pick.1)
}

// Returns the reason for one design, out of "why" or "why (a, c); other (b)".
fn reason_for(design: TestDesign, explanation: Str) -> Str {
  for part in explanation.split_text("; ") {
    (words, some(names)) = part.cut_text(" (") else return part
    if names.trim_suffix(")").split_text(", ").has(design.name) { return words }
  }

  "missing"
}

fn check_leftovers(printout: Str, left: [Int], packs: [PrintedPack], trial: Trial) {
  rows = lines_between(printout, "  Reason", "no end")
    .filter(line => line.words().list()[0].to_int() is none and not line.starts_with("Tray"))
  expect rows.map(row => "{row.words().list()[2]}") == left.map(at => "{trial.cells[at].id}")
  for design_at, design in trial.designs {
    is_filled = packs.count(pack => pack.design == design_at) == design.quantity
    matchable = with_enough_like(design, left, trial.cells)
    for row_at, at in left {
      expected = refusal(design, trial.cells[at]) else {
        if is_filled {
          "not needed"
        } else if matchable.has(at) {
          "no balanced groups found"
        } else {
          "too few similar cells left"
        }
      }

      expect reason_for(design, rows[row_at].words().list()[6..].join(" ")) == expected
    }
  }
}

// Tries each leftover cell in the place of each newer one.
fn check_ages(left: [Int], packs: [PrintedPack], trial: Trial) {
  for pack in packs {
    design = trial.designs[pack.design]
    usable = left.filter(at => refusal(design, trial.cells[at]) is none)
    for newer in pack.groups.flatten() {
      for older in usable.filter(at => trial.cells[at].age < trial.cells[newer].age) {
        swapped = pack.groups.map(group => group.map(at => if at == newer { older } else { at }))
        expect not allows(design, swapped, trial.cells)
      }
    }
  }
}

pub fn check_plan(printout: Str, exit_code: Int, trial: Trial) {
  packs = read_maps(printout, trial)
  used = packs.flat_map(pack => pack.groups.flatten())
  expect Set.of(used).size == used.size
  expect packs.all(pack => allows(trial.designs[pack.design], pack.groups, trial.cells))

  shortfalls = List.filled_by(
    trial.designs.size,
    at => trial.designs[at].quantity - packs.count(pack => pack.design == at),
  )
  expect shortfalls.all(shortfall => shortfall >= 0)
  expect exit_code == if shortfalls.sum() == 0 { 0 } else { 1 }

  check_picking_order(printout, packs, trial.cells)
  left = List
    .filled_by(trial.cells.size, at => at)
    .filter(at => not used.has(at))
    .sorted_by(at => trial.cells[at].place)
  check_leftovers(printout, left, packs, trial)
  check_ages(left, packs, trial)
}
