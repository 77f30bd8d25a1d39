// Why a repair misses no older spare: if one could take a replacement's place, then that place's
// opening admits it. And the cells that are left over in the end were all among the spares.
part of repairs

spec fn is_settled(spare: CellIndex, recorded: Recorded, design: Design, cells: [Cell]) -> Bool {
  opaque
  not could_replace_newer(spare, recorded, design, cells)
}

spec fn are_spares(spares: [Reading], cells: [Cell]) -> Bool {
  every spare in spares { readings.is_true(spare, cells) } and every later in 0..spares.size {
    every earlier in 0..later {
      age_of(spares[earlier].index, cells) <= age_of(spares[later].index, cells)
    }
  }
}

spec fn age_of(index: CellIndex, cells: [Cell]) -> Int {
  if index < cells.size { cells[index].age_rank } else { 0 }
}

spec fn is_near(others: Range?, value: Int, spread: Int) -> Bool {
  range = others else return true
  max(range.high, value) - min(range.low, value) <= spread
}

spec fn is_open(opening: Opening, spare: Cell, design: Design) -> Bool {
  is_near(opening.totals, opening.rest_of_group + spare.capacity.units, design.group_spread.units)
    and is_near(opening.capacities, spare.capacity.units, design.capacity_spread.units)
    and is_near(opening.resistances, spare.resistance.units, design.resistance_spread.units)
}

spec fn stays(index: CellIndex, place: Place, pack: Pack) -> Bool {
  plans.has_place(pack, place)
    and plans.cells_in_pack(pack).has(index)
    and index != pack.groups[place.group][place.at]
}

spec fn is_other_capacity(value: Int, place: Place, pack: Pack, cells: [Cell]) -> Bool {
  any index in 0..cells.size {
    stays(index, place, pack) and cells[index].capacity.units == value
  }
}

spec fn is_other_resistance(value: Int, place: Place, pack: Pack, cells: [Cell]) -> Bool {
  any index in 0..cells.size {
    stays(index, place, pack) and cells[index].resistance.units == value
  }
}

spec fn is_other_total(value: Int, place: Place, pack: Pack, cells: [Cell]) -> Bool {
  any at, group in pack.groups { at != place.group and plans.total_of(group, cells) == value }
}

// Each end of each range is a value that the pack still has once the place is filled.
spec fn is_opening_at(opening: Opening, place: Place, pack: Pack, cells: [Cell]) -> Bool {
  if not plans.has_place(pack, place) { return false }
  leaving = pack.groups[place.group][place.at]
  if opening.capacities is some(range)
      and not (is_other_capacity(range.low, place, pack, cells)
        and is_other_capacity(range.high, place, pack, cells)) {
    return false
  }

  if opening.resistances is some(range)
      and not (is_other_resistance(range.low, place, pack, cells)
        and is_other_resistance(range.high, place, pack, cells)) {
    return false
  }

  if opening.totals is some(range)
      and not (is_other_total(range.low, place, pack, cells)
        and is_other_total(range.high, place, pack, cells)) {
    return false
  }

  leaving < cells.size
    and opening.rest_of_group
      == plans.total_of(pack.groups[place.group], cells) - cells[leaving].capacity.units
}

proof fn no_fit_is_missed(
  opening: Opening,
  spare: CellIndex,
  place: Place,
  pack: Pack,
  design: Design,
  cells: [Cell],
) {
  require is_opening_at(opening, place, pack, cells), could_take(spare, place, pack, design, cells)
  claim is_open(opening, cells[spare], design)

  after = rotation.with_cell_at(pack, place.group, place.at, spare)
  prove plans.cells_in_pack(after).has(spare)
  prove every index in 0..cells.size {
    if stays(index, place, pack) { plans.cells_in_pack(after).has(index) }
  }

  prove every at, group in pack.groups { at == place.group or after.groups[at] == group }
}

proof fn refused_cells_are_settled(
  spare: CellIndex,
  recorded: Recorded,
  design: Design,
  cells: [Cell],
) {
  require spare < cells.size
  claim design.accepts(cells[spare]) or is_settled(spare, recorded, design, cells)
}

spec fn has_cell(recorded: Recorded, index: CellIndex) -> Bool {
  opaque
  plans.cells_in_recorded(recorded).has(index)
}

spec fn is_recorded_in(order: Order, index: CellIndex) -> Bool {
  any each in order.recorded { has_cell(each, index) }
}

spec fn is_order_settled(spare: CellIndex, order: Order, cells: [Cell]) -> Bool {
  every each in order.recorded { is_settled(spare, each, order.design, cells) }
}

spec fn none_could_take(
  spares: [Reading],
  place: Place,
  pack: Pack,
  design: Design,
  cells: [Cell],
) -> Bool {
  opaque
  every spare in spares {
    plans.cells_in_pack(pack).has(spare.index)
      or not could_take(spare.index, place, pack, design, cells)
  }
}

spec fn keeps_good_cells(recorded: Recorded, cells: [Cell]) -> Bool {
  opaque
  :repaired(was, now) = recorded.state else return true
  plans.good_cells_stay_put(was, now, cells)
}

spec fn keep_good_cells(orders: [Order], cells: [Cell]) -> Bool {
  every order in orders {
    every each in order.recorded { keeps_good_cells(each, cells) }
  }
}

spec fn is_recorded(index: CellIndex, orders: [Order]) -> Bool {
  any order in orders { is_recorded_in(order, index) }
}

spec fn is_settled_in_all(spare: CellIndex, orders: [Order], cells: [Cell]) -> Bool {
  opaque
  is_recorded(spare, orders) or every order in orders { is_order_settled(spare, order, cells) }
}

spec fn are_settled(orders: [Order], cells: [Cell]) -> Bool {
  every spare, cell in cells {
    cell.is_quarantined or is_settled_in_all(spare, orders, cells)
  }
}

proof fn good_cell_is_kept(index: CellIndex, before: Recorded, after: Recorded, cells: [Cell]) {
  require index < cells.size, not cells[index].is_quarantined, has_cell(before, index)
  require plans.is_same_or_repaired(after, before), keeps_good_cells(after, cells)
  claim has_cell(after, index)
}

proof fn recorded_cells_are_used(index: CellIndex, orders: [Order]) {
  claim if is_recorded(index, orders) { plans.cells_in_orders(orders).has(index) }
  claim if plans.cells_in_orders(orders).has(index)
      and every order in orders { order.packs.is_empty() } {
    is_recorded(index, orders)
  }
}

// An order's repairs free no good cell, so the earlier orders' repairs stay settled.
proof fn one_more_order(
  before: [Order],
  after: [Order],
  at: Size,
  free: [CellIndex],
  cells: [Cell],
) {
  require at < before.size, after.size == before.size, plans.follows_from(after[at], before[at])
  require every other, order in before {
    order.packs.is_empty() and (other == at or after[other] == order)
  }

  require every index in 0..cells.size {
    free.has(index) or plans.cells_in_orders(before).has(index)
  }

  require every index in free {
    is_recorded_in(after[at], index) or is_order_settled(index, after[at], cells)
  }

  require are_settled(before, cells), keep_good_cells(after, cells)
  claim are_settled(after, cells)

  prove every spare, cell in cells {
    if not cell.is_quarantined { is_settled_in_all(spare, after, cells) }
  } by {
    recorded_cells_are_used(spare, before)
    prove every pack_at, each in before[at].recorded {
      if has_cell(each, spare) { has_cell(after[at].recorded[pack_at], spare) }
    } by {
      good_cell_is_kept(spare, each, after[at].recorded[pack_at], cells)
    }
  }
}

// New packs only use up more cells, and setting a lost pack aside only frees quarantined ones.
pub proof fn new_packs_unsettle_nothing(before: [Order], plan: plans.Plan) {
  require rebuilding.are_set_aside(plan.orders, before, plan.cells)
  claim keep_good_cells(before, plan.cells)
  claim if are_settled(before, plan.cells) { leaves_no_older_cell(plan.orders, plan.cells) }

  if are_settled(before, plan.cells) {
    prove every order in plan.orders {
      every recorded in order.recorded {
        every spare in 0..plan.cells.size {
          plans.cells_in_orders(plan.orders).has(spare)
            or is_settled(spare, recorded, order.design, plan.cells)
        }
      }
    } by {
      recorded_cells_are_used(spare, plan.orders)
    }
  }
}
