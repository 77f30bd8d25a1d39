// Holds the number of packs that the search makes against the most that can be made, for several
// packs with parallel groups. The search is a heuristic, so the floors below are what it makes
// today. Raise them when it improves.
import random { Rng }
import ./designs { Count, Design }
import ./planner
import ./plans
import ./samples
import ./stock { Cell }

// As in the sample design. Measurements here are whole numbers.
const capacity_spread = 50
const resistance_spread = 4

data Shape { series: Count, parallel: Count, group_spread: Int }
data Measured { capacity: Int, resistance: Int }

// Gives the cells one of three ages, and orders more packs than they can make.
fn packs_made(cells: [Measured], shape: Shape, edit rng: Rng) -> Int {
  aged = cells.map(cell => samples.cell(cell.capacity, cell.resistance, rng.below(3)))
  design = Design {
    ..samples.design(shape.series, shape.parallel, quantity: cells.size),
    group_spread: stock.Mah(shape.group_spread),
  }

  planner.make_plan(aged, [plans.Order { design }]).orders[0].packs.size
}

fn is_within(values: [Int], spread: Int) -> Bool {
  values.all(a => values.all(b => a - b <= spread))
}

// A set of cells is a number with a bit for each.
fn members_of(set: Int, cells: [Measured]) -> List<Measured> {
  List.filled_by(cells.size, at => at).filter(at => (set >> at) % 2 == 1).map(at => cells[at])
}

fn are_similar(cells: [Measured]) -> Bool {
  is_within(cells.map(cell => cell.capacity), capacity_spread)
    and is_within(cells.map(cell => cell.resistance), resistance_spread)
}

// Some groups that could share a pack, with their lowest and highest totals.
data Part { set: Int, low: Int, high: Int }

// Returns every set of cells that can make a pack, by adding a group at a time in every way.
fn every_pack(cells: [Measured], shape: Shape) -> List<Int> {
  var groups = List<Part>()
  for set in 0..1 << cells.size {
    if u64(set).count_ones() != shape.parallel { continue }
    total = members_of(set, cells).sum(cell => cell.capacity)
    groups.push(Part { set, low: total, high: total })
  }

  var parts = Set.of(groups)
  for _ in 1..shape.series {
    var larger = Set<Part>()
    for part in parts {
      for group in groups {
        if (part.set & group.set) == 0
            and part.high <= group.high <= part.low + shape.group_spread {
          larger.add(Part { set: part.set | group.set, low: part.low, high: group.high })
        }
      }
    }

    parts = larger
  }

  Set.of(parts.map(part => part.set)).keys().filter(set => are_similar(members_of(set, cells)))
}

// Tries every choice of packs that share no cell.
fn most_of(packs: [Int]) -> Int {
  var most = 0
  for at, pack in packs {
    most = max(most, 1 + most_of(packs[at + 1..].filter(other => (other & pack) == 0)))
  }

  most
}

// Returns how many of 200 trays of 13 cells get the most packs that they can make.
fn trays_with_the_most(shape: Shape) -> Int {
  var rng = random.new(1), count = 0
  for _ in 0..200 {
    cells = List.filled_by(13, _ => Measured {
      capacity: rng.between(2500, 2560),
      resistance: rng.between(20, 24),
    })

    most = most_of(every_pack(cells, shape))
    made = packs_made(cells, shape, edit rng)
    expect most - 1 <= made <= most
    if made == most { count += 1 }
  }

  count
}

test "a small tray usually gets the most packs possible, and else one fewer" {
  expect trays_with_the_most(Shape { series: 2, parallel: 2, group_spread: 2 }) >= 181
  expect trays_with_the_most(Shape { series: 3, parallel: 2, group_spread: 6 }) >= 180
  expect trays_with_the_most(Shape { series: 2, parallel: 3, group_spread: 0 }) >= 157
}

// Returns the cells of one pack that's within its spreads.
fn planted_pack(shape: Shape, edit rng: Rng) -> List<Measured> {
  lowest = Measured { capacity: rng.between(2400, 2600), resistance: rng.between(18, 26) }
  least_total = shape.parallel * capacity_spread / 2 + rng.between(-10, 10)
  var cells = List<Measured>()
  while cells.size < shape.series * shape.parallel {
    offsets = List.filled_by(shape.parallel, _ => rng.between(0, capacity_spread))
    if not (least_total <= offsets.sum() <= least_total + shape.group_spread) { continue }
    for offset in offsets {
      cells.push(Measured {
        capacity: lowest.capacity + offset,
        resistance: lowest.resistance + rng.between(0, resistance_spread),
      })
    }
  }

  cells
}

// Returns how many packs are made in all from 20 lots, each of which is ten packs mixed together.
// No cell is spare, so this is the hardest stock to use up.
fn packs_recovered(shape: Shape) -> Int {
  var rng = random.new(1), total = 0
  for _ in 0..20 {
    var cells = List.filled_by(10, _ => planted_pack(shape, edit rng)).flatten()
    rng.shuffle(edit cells)
    made = packs_made(cells, shape, edit rng)
    expect made >= 7
    total += made
  }

  total
}

test "most of the packs that were mixed together are made again" {
  expect packs_recovered(Shape { series: 4, parallel: 2, group_spread: 4 }) >= 160
  expect packs_recovered(Shape { series: 4, parallel: 3, group_spread: 0 }) >= 161
  expect packs_recovered(Shape { series: 7, parallel: 2, group_spread: 10 }) >= 174
  expect packs_recovered(Shape { series: 13, parallel: 4, group_spread: 5 }) >= 172
}
