import random
import ./plans { Recorded }
import ./samples { cell, design }

fn failed() -> Cell { Cell { ..cell(1, 99), is_quarantined: true } }

fn on_hold(groups: List<List<CellIndex>>, number: plans.Number = 1) -> Recorded {
  Recorded { number, state: :held(Pack { groups }) }
}

// The pack starts with the first cells. Returns those that it ends with, or none if it's on hold.
fn after_repair(wanted: Design, cells: [Cell]) -> List<CellIndex>? {
  members = List.filled_by(wanted.cell_count(), at => CellIndex(at))
  groups = members.chunks(wanted.parallel).map(group => copy group)
  var orders: List<Order> = [Order { design: wanted, recorded: [on_hold(groups)] }]
  repair_packs(edit orders, cells)
  expect plans.approve(cells, orders) is not none
  if orders[0].shortfall() == 0 { plans.used_cells(orders) } else { none }
}

test "takes the oldest that fits, then the smallest group spread, then the first by slot" {
  pack: List<Cell> = [cell(2500), failed()]
  expect after_repair(design(2, 1), pack + [cell(2500, 20, 2), cell(2510, 20, 1), cell(2511)])
    == [0, 3]
  expect after_repair(design(2, 1), pack + [cell(2503), cell(2498)]) == [0, 3]
  tied = [Cell { ..cell(2502), slot: "A10" }, Cell { ..cell(2498), slot: "A2" }]
  expect after_repair(design(2, 1), pack + tied) == [0, 3]
}

test "cells whose totals lie between the other groups' are tied" {
  expect after_repair(design(3, 1), [cell(2500), failed(), cell(2508), cell(2508), cell(2504)])
    == [0, 3, 2]
}

test "a replacement may be right on each spread, but not over it" {
  pack: List<Cell> = [failed(), cell(2500), cell(2520), cell(2525)]
  expect after_repair(design(2, 2), pack + [cell(each(2535, 2550), each(16, 24))]) == [4, 1, 2, 3]
  unfit = [cell(2534), cell(2551), cell(2545, 15), cell(2545, 25)]
  expect after_repair(design(2, 2), pack + unfit) is none
}

test "a pack of one cell takes any that's within the limits" {
  expect after_repair(design(1, 1), [failed(), failed(), cell(1999), cell(3000)]) == [3]
}

test "a pack stays on hold if a cell that hasn't failed is outside the limits" {
  expect after_repair(design(2, 1), [cell(1999), failed(), cell(2000)]) is none
  expect after_repair(design(2, 1), [cell(1999), cell(2000), cell(2000)]) is none
}

test "a scarce spare goes to the first design, and its lowest number" {
  var orders: List<Order> = [
    Order { design: design(1, 1, 2), recorded: [on_hold([[0]], 2), on_hold([[1]], 10)] },
    Order { design: design(1, 1), recorded: [on_hold([[2]])] },
  ]
  repair_packs(edit orders, [failed(), failed(), failed(), cell(2500)])
  expect plans.used_cells(orders) == [3, 1, 2]
}

test "several failed cells are all replaced, or none is" {
  pack: List<Cell> = [failed(), cell(2490), cell(2520), failed()]
  expect after_repair(design(2, 2), pack + [cell(2493), cell(2525)]) == [5, 1, 2, 4]
  expect after_repair(design(2, 2), pack + [cell(2493)]) is none
}

test "replacements have to be like each other, and not just like the cells that stay" {
  pack: List<Cell> = [cell(2500), failed(), failed()]
  expect after_repair(design(3, 1), pack + [cell(2500, 17), cell(2500, 23)]) is none
}

test "a pack whose cells have all failed gets the oldest that match each other" {
  spares = [cell(2100), cell(2500, 20, 2), cell(2500, 20, 2), cell(2900, 20, 1), cell(2905, 20, 1)]
  expect after_repair(design(2, 1), List.filled(2, failed()) + spares) == [5, 6]
}

test "a pack that stays on hold doesn't stop a later one's repair" {
  cells = List.filled(6, failed()) + [cell(2500), cell(2900), cell(2500), cell(2500), cell(2500)]
  recorded: List<Recorded> = [
    on_hold([[0], [7]], 1),
    on_hold([[1], [2]], 2),
    on_hold([[3], [4]], 3),
    on_hold([[5], [6]], 4),
  ]
  var orders: List<Order> = [Order { design: design(2, 1, 4), recorded }]
  repair_packs(edit orders, cells)
  expect orders[0].recorded.filter(each => each.state is :held(_)).map(each => each.number)
    == [1, 3]
}

// Tries every spare in every failed cell's place.
fn can_be_repaired(members: List<CellIndex>, wanted: Design, cells: [Cell]) -> Bool {
  at = members.find_where(index => cells[index].is_quarantined)
    else return Pack { groups: members.chunks(wanted.parallel).map(group => copy group) }.meets(
      wanted, cells,
    )

  for spare in members.size..cells.size {
    if members.has(spare) { continue }
    var changed = copy members
    changed[at] = spare
    if can_be_repaired(changed, wanted, cells) { return true }
  }

  false
}

test "finds every repair of two or three cells that's possible" {
  var possible = 0, found = 0
  for seed in 0..3000 {
    var rng = random.new(seed)
    wanted = design(rng.between(3, 4), rng.between(1, 3))
    var cells =
      List.filled_by(wanted.cell_count(), _ => cell(rng.between(2490, 2510), rng.between(19, 21)))
    for at in 0..rng.between(2, 3) { cells[at] = failed() }
    rng.shuffle(edit cells)
    cells.append(
      List.filled_by(
        rng.between(3, 10),
        _ => cell(rng.between(2465, 2535), rng.between(17, 23), rng.below(3)),
      )
    )
    if can_be_repaired(List.filled_by(wanted.cell_count(), at => at), wanted, cells) {
      possible += 1
    }

    if after_repair(wanted, cells) is not none { found += 1 }
  }

  expect possible == 1195 and found == possible
}

// Returns how many of 100 packs of 13s4p are repaired, when each failed cell has one spare like it.
fn repaired_with_none_to_spare(failed_count: Size) -> Int {
  var found = 0
  for seed in 0..100 {
    var rng = random.new(seed), cells = List<Cell>()
    for _ in 0..26 {
      offset = rng.between(0, 25)
      cells.append([cell(2500 - offset), cell(2500 + offset)])
    }

    var places = List.filled_by(52, at => at)
    rng.shuffle(edit places)
    for at in places[..failed_count] {
      cells.push(cells[at])
      cells[at] = failed()
    }

    if after_repair(Design { ..design(13, 4), group_spread: 2 }, cells) is not none { found += 1 }
  }

  found
}

// The search gives up in the end, so these floors are what it finds today.
test "repairs most large packs that have just enough spares" {
  (failed_count, floor) = each((4, 100), (13, 100), (26, 81), (52, 100))
  expect repaired_with_none_to_spare(failed_count) >= floor
}

// Returns a sound pack's cells, which are up to `variety` from 2500 mAh.
fn level_pack(wanted: Design, variety: Int, edit rng: random.Rng) -> List<Cell> {
  var cells = List<Cell>()
  for _ in 0..wanted.series {
    for _ in 0..wanted.parallel / 2 {
      offset = rng.between(0, variety)
      cells.append([cell(2500 - offset), cell(2500 + offset)])
    }

    if wanted.parallel % 2 == 1 { cells.push(cell(2500)) }
  }

  cells
}

test "a pack is repaired if there are spares just like its cells, whatever older ones there are" {
  variety = each(0, 5, 25)
  var held = List<Int>()
  for seed in 0..600 {
    var rng = random.new(seed)
    wanted = Design { ..design(rng.between(2, 13), rng.between(2, 4)), group_spread: 5 }
    var pack = level_pack(wanted, variety, edit rng)
    alike = (pack + pack + pack).map(own => Cell { ..own, age_rank: 1 })
    older = List.filled_by(rng.between(0, pack.size), _ => cell(rng.between(2450, 2490)))
    for at in rng.sample(List.filled_by(pack.size, at => at), rng.between(2, pack.size)) {
      pack[at] = failed()
    }

    if after_repair(wanted, pack + older + alike) is none { held.push(seed) }
  }

  expect held.size == 0
}
