// Puts free cells in the places of recorded ones that have failed. No other cell moves.
import ./designs { Design }
import ./plans { CellIndex, Order, Pack, Place }
import ./readings { Reading }
import ./stock { Cell }

data Range { low: Int, high: Int }

fn range_of(values: [Int]) -> Range? { Range { low: try values.min(), high: try values.max() } }

fn spread_with(others: Range?, value: Int) -> Int {
  range = others else return 0
  max(range.high, value) - min(range.low, value)
}

// What a cell has to match, to take one place in a pack.
data Opening {
  capacities: Range?,  // of the pack's other cells
  resistances: Range?,
  totals: Range?,  // of the other groups
  rest_of_group: Int,
}

fn opening_at(place: Place, pack: Pack, cells: [Cell]) -> Opening {
  leaving = pack.cell_at(place)
  others = pack.groups.flatten().filter(index => index != leaving)
  var totals = pack.groups.map(group => plans.group_total(group, cells).units)
  own_total = totals.remove(place.group)
  Opening {
    capacities: range_of(others.map(index => cells[index].capacity.units)),
    resistances: range_of(others.map(index => cells[index].resistance.units)),
    totals: range_of(totals),
    rest_of_group: own_total - cells[leaving].capacity.units,
  }
}

fn Opening.group_spread_with(self, spare: Reading) -> Int {
  spread_with(@totals, @rest_of_group + spare.capacity)
}

fn Opening.admits(self, spare: Reading, design: Design) -> Bool {
  @group_spread_with(spare) <= design.group_spread.units
    and spread_with(@capacities, spare.capacity) <= design.capacity_spread.units
    and spread_with(@resistances, spare.resistance) <= design.resistance_spread.units
}

// The spares are in order of age, and then of tray and slot, so a tie goes to the first.
fn with_one_replaced(
  pack: Pack,
  place: Place,
  design: Design,
  spares: [Reading],
  cells: [Cell],
) -> Pack? {
  opening = opening_at(place, pack, cells)
  oldest = try spares.first_where(spare => opening.admits(spare, design))
  fitting = older_than(cells[oldest.index].age_rank + 1, spares, cells)
    .filter(spare => opening.admits(spare, design))
  best = fitting.min_by(spare => opening.group_spread_with(spare)) else panic("the oldest fits")

  var changed = copy pack
  changed.groups[place.group][place.at] = best.index
  changed
}

fn older_than(age_rank: Int, spares: [Reading], cells: [Cell]) -> [Reading] {
  from spares

  spares[..spares.partition_point(spare => cells[spare.index].age_rank < age_rank)]
}

// Returns the pack with all its failed cells replaced, or none if it has to stay on hold.
fn repaired(pack: Pack, design: Design, spares: [Reading], cells: [Cell]) -> Pack? {
  [place] = pack.failed_places(cells) else return none
  changed = try with_one_replaced(pack, place, design, spares, cells)

  // A cell that stays may be outside the design's limits.
  if changed.meets(design, cells) { changed } else { none }
}

fn repair_order(edit order: Order, free: [CellIndex], cells: [Cell]) {
  var spares = readings.accepted_by(order.design, free, cells)
  spares.sort_by(spare => (cells[spare.index].age_rank, cells[spare.index].place()))
  var is_taken = List.filled(cells.size, false)
  for edit recorded in order.recorded {
    :held(was) = recorded.state else continue
    now = repaired(was, order.design, spares, cells) else continue
    for index in now.groups.flatten() { is_taken[index] = true }
    spares.retain(spare => not is_taken[spare.index])
    recorded.state = :repaired(was, now)
  }
}

// Repairs the packs on hold that it can, in the designs' order and then by number.
pub fn repair_packs(edit orders: List<Order>, cells: [Cell]) {
  for at in 0..orders.size {
    if not orders[at].recorded.any(each => each.state is :held(_)) { continue }
    free = plans.unused_cells(cells, orders)
    repair_order(edit orders[at], free, cells)
  }
}
