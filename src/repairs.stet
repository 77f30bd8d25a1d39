// Puts free cells in the places of recorded ones that have failed. No other cell moves.
part proofs/repairs

import ./designs { Design }
import ./plans { CellIndex, Order, Pack, Place, Recorded, are_untouched, has_no_repairs }
import ./readings { Reading }
import ./rebuilding
import ./repairs/damage
import ./repairs/ranges { Range, range_of, spread_with }
import ./repairs/several
import ./rotation
import ./stock { Cell }

// No unused cell could take the place of a newer replacement.
pub spec fn leaves_no_older_cell(orders: [Order], cells: [Cell]) -> Bool {
  every order in orders {
    every recorded in order.recorded {
      every spare in 0..cells.size {
        plans.cells_in_orders(orders).has(spare)
          or not could_replace_newer(spare, recorded, order.design, cells)
      }
    }
  }
}

spec fn could_replace_newer(
  spare: CellIndex,
  recorded: Recorded,
  design: Design,
  cells: [Cell],
) -> Bool {
  :repaired(was, now) = recorded.state else return false
  any place: Place {
    plans.has_failed_at(was, place, cells) and could_take(spare, place, now, design, cells)
  }
}

// The spare is older than the cell in this place, and the pack would be sound with it there.
spec fn could_take(
  spare: CellIndex,
  place: Place,
  pack: Pack,
  design: Design,
  cells: [Cell],
) -> Bool {
  if not plans.has_place(pack, place) { return false }
  index = pack.groups[place.group][place.at]
  index < cells.size
    and spare < cells.size
    and cells[spare].age_rank < cells[index].age_rank
    and plans.is_sound(rotation.with_cell_at(pack, place.group, place.at, spare), design, cells)
}

// What a cell has to match, to take one place in a pack.
data Opening {
  capacities: Range?,  // of the pack's other cells
  resistances: Range?,
  totals: Range?,  // of the other groups
  rest_of_group: Int,
}

fn opening_at(place: Place, pack: Pack, cells: [Cell]) -> Opening {
  claim is_opening_at(result, place, pack, cells)

  leaving = pack.cell_at(place)
  others = pack.groups.flatten().filter(index => index != leaving)
  var totals = pack.groups.map(group => plans.group_total(group, cells).units)
  own_total = totals.remove(place.group)
  Opening {
    capacities: range_of(others.map(index => cells[index].capacity.units)),
    resistances: range_of(others.map(index => cells[index].resistance.units)),
    totals: range_of(totals),
    rest_of_group: own_total - cells[leaving].capacity.units,
  }
}

fn Opening.group_spread_with(self, spare: Reading) -> Int {
  spread_with(@totals, @rest_of_group + spare.capacity)
}

fn Opening.admits(self, spare: Reading, design: Design) -> Bool {
  @group_spread_with(spare) <= design.group_spread.units
    and spread_with(@capacities, spare.capacity) <= design.capacity_spread.units
    and spread_with(@resistances, spare.resistance) <= design.resistance_spread.units
}

// The spares are in order of age, and then of tray and slot, so a tie goes to the first.
fn best_for(opening: Opening, design: Design, spares: [Reading], cells: [Cell]) -> CellIndex? {
  oldest = try spares.first_where(spare => opening.admits(spare, design))
  fitting = older_than(cells[oldest.index].age_rank + 1, spares, cells)
    .filter(spare => opening.admits(spare, design))
  best = fitting.min_by(spare => opening.group_spread_with(spare)) else panic("the oldest fits")
  best.index
}

fn older_than(age_rank: Int, spares: [Reading], cells: [Cell]) -> [Reading] {
  from spares
  claim if are_spares(spares, cells) {
    every spare in spares { age_of(spare.index, cells) >= age_rank or result.has(spare) }
  }

  spares[..spares.partition_point(spare => cells[spare.index].age_rank < age_rank)]
}

// Puts an older spare in each of these places that one fits, and returns true if any did. That
// lowers the sum of the pack's age ranks, so it can't go on forever.
fn use_older_spares(
  edit pack: Pack,
  places: [Place],
  design: Design,
  spares: [Reading],
  cells: [Cell],
) -> Bool {
  claim if not result and are_spares(spares, cells) {
    every place in places { none_could_take(spares, place, pack, design, cells) }
  }

  var has_changed = false
  for place in places {
    if older_spare_for(place, pack, design, spares, cells) is some(index) {
      pack.groups[place.group][place.at] = index
      has_changed = true
    }
  }

  has_changed
}

fn older_spare_for(
  place: Place,
  pack: Pack,
  design: Design,
  spares: [Reading],
  cells: [Cell],
) -> CellIndex? {
  claim if result is none and are_spares(spares, cells) {
    none_could_take(spares, place, pack, design, cells)
  }

  older = older_than(cells[pack.cell_at(place)].age_rank, spares, cells)
  if older.is_empty() { return none }
  opening = opening_at(place, pack, cells)
  prove every spare in 0..cells.size {
    if could_take(spare, place, pack, design, cells) { is_open(opening, cells[spare], design) }
  } by {
    no_fit_is_missed(opening, spare, place, pack, design, cells)
  }

  members = Set.of(pack.groups.flatten())
  older.first_where(spare => opening.admits(spare, design) and not members.has(spare.index))?.index
}

// Returns the pack with all its failed cells replaced, or none if it has to stay on hold.
fn repaired(pack: Pack, design: Design, spares: [Reading], cells: [Cell]) -> Pack? {
  claim if result is some(now) and are_spares(spares, cells) {
    every place: Place {
      not plans.has_failed_at(pack, place, cells)
        or none_could_take(spares, place, now, design, cells)
    }
  }

  places = pack.failed_places(cells)
  if places.is_empty() { return none }
  remains = try damage.remains_of(pack, design, cells)
  chosen: List<CellIndex> = match places {
    [only] => [try best_for(opening_at(only, pack, cells), design, spares, cells)]
    else => try several.replacements_for(remains, design, spares, cells)
  }

  var changed = copy pack
  for turn, place in places { changed.groups[place.group][place.at] = chosen[turn] }
  while use_older_spares(edit changed, places, design, spares, cells) {}
  changed
}

fn mark_taken(edit is_taken: [Bool], pack: Pack) {
  claim every index, was_taken in old is_taken {
    is_taken[index] == (was_taken or plans.cells_in_pack(pack).has(index))
  }

  for index in pack.groups.flatten() { is_taken[index] = true }
}

fn repair_order(edit order: Order, free: [CellIndex], cells: [Cell]) {
  claim plans.follows_from(order, old order) and order.packs == old order.packs
  claim if has_no_repairs(old order) {
    every index in free {
      is_recorded_in(order, index) or is_order_settled(index, order, cells)
    }
  }

  var spares = readings.accepted_by(order.design, free, cells)
  spares.sort_by(spare => (cells[spare.index].age_rank, cells[spare.index].place()))
  var is_taken = List.filled(cells.size, false), can_replace_all = true
  for at, edit recorded in order.recorded {
    invariant are_spares(spares, cells)

    invariant every index, was_taken in is_taken {
      not was_taken or any done in 0..at { has_cell(order.recorded[done], index) }
    }

    invariant every index in free {
      index < is_taken.size
        and (is_taken[index]
          or not order.design.accepts(cells[index])
          or any spare in spares { spare.index == index })
    }

    invariant if has_no_repairs(old order) {
      every index in free { is_taken[index] or is_order_settled(index, order, cells) }
    }

    :held(was) = recorded.state else continue

    // Packs that have lost every cell all need the same search, so it only has to fail once.
    has_lost_all = was.has_lost_every_cell(cells)
    if has_lost_all and not can_replace_all { continue }
    now = repaired(was, order.design, spares, cells) else {
      if has_lost_all { can_replace_all = false }
      continue
    }

    recorded.state = :repaired(was, now)
    prove every index in free {
      is_taken[index]
        or has_cell(recorded, index)
        or is_settled(index, recorded, order.design, cells)
    } by {
      refused_cells_are_settled(index, recorded, order.design, cells)
    }

    mark_taken(edit is_taken, now)
    spares.retain(spare => not is_taken[spare.index])
  }
}

// Repairs the packs on hold that it can, in the designs' order and then by number.
pub fn repair_packs(edit orders: List<Order>, cells: [Cell]) {
  claim plans.follow_from(orders, old orders)
  claim if are_untouched(old orders) and keep_good_cells(orders, cells) {
    are_settled(orders, cells)
  }

  for at in 0..orders.size {
    invariant every later in at..orders.size { orders[later] == (old orders)[later] }

    invariant if are_untouched(old orders) and keep_good_cells(orders, cells) {
      are_settled(orders, cells)
    }

    if not orders[at].recorded.any(each => each.state is :held(_)) { continue }
    free = plans.unused_cells(cells, orders)
    spec before = orders
    repair_order(edit orders[at], free, cells)
    prove if are_untouched(old orders) and keep_good_cells(orders, cells) {
      are_settled(orders, cells)
    } by {
      prove keep_good_cells(before, cells)
      one_more_order(before, orders, at, free, cells)
    }
  }
}
