// Why the repairs leave no older cell: those that are left over in the end were all among the
// spares that each repair was offered.
part of repairs

// The spare couldn't take the place of any newer replacement in this pack.
spec fn is_settled(spare: CellIndex, recorded: Recorded, design: Design, cells: [Cell]) -> Bool {
  opaque
  not older_spares.could_replace_newer(spare, recorded, design, cells)
}

proof fn refused_cells_are_settled(
  spare: CellIndex,
  recorded: Recorded,
  design: Design,
  cells: [Cell],
) {
  require spare < cells.size
  claim design.accepts(cells[spare]) or is_settled(spare, recorded, design, cells)
}

spec fn has_cell(recorded: Recorded, index: CellIndex) -> Bool {
  opaque
  plans.cells_in_recorded(recorded).has(index)
}

spec fn is_recorded_in(order: Order, index: CellIndex) -> Bool {
  any each in order.recorded { has_cell(each, index) }
}

spec fn is_order_settled(spare: CellIndex, order: Order, cells: [Cell]) -> Bool {
  every each in order.recorded { is_settled(spare, each, order.design, cells) }
}

spec fn keeps_good_cells(recorded: Recorded, cells: [Cell]) -> Bool {
  opaque
  :repaired(was, now) = recorded.state else return true
  plans.good_cells_stay_put(was, now, cells)
}

spec fn keep_good_cells(orders: [Order], cells: [Cell]) -> Bool {
  every order in orders {
    every each in order.recorded { keeps_good_cells(each, cells) }
  }
}

spec fn is_recorded(index: CellIndex, orders: [Order]) -> Bool {
  any order in orders { is_recorded_in(order, index) }
}

spec fn is_settled_in_all(spare: CellIndex, orders: [Order], cells: [Cell]) -> Bool {
  opaque
  is_recorded(spare, orders) or every order in orders { is_order_settled(spare, order, cells) }
}

spec fn are_settled(orders: [Order], cells: [Cell]) -> Bool {
  every spare, cell in cells {
    cell.is_quarantined or is_settled_in_all(spare, orders, cells)
  }
}

proof fn good_cell_is_kept(index: CellIndex, before: Recorded, after: Recorded, cells: [Cell]) {
  require index < cells.size, not cells[index].is_quarantined, has_cell(before, index)
  require plans.is_same_or_repaired(after, before), keeps_good_cells(after, cells)
  claim has_cell(after, index)
}

proof fn recorded_cells_are_used(index: CellIndex, orders: [Order]) {
  claim if is_recorded(index, orders) { plans.cells_in_orders(orders).has(index) }
  claim if plans.cells_in_orders(orders).has(index)
      and every order in orders { order.packs.is_empty() } {
    is_recorded(index, orders)
  }
}

// An order's repairs free no good cell, so the earlier orders' repairs stay settled.
proof fn one_more_order(
  before: [Order],
  after: [Order],
  at: Size,
  free: [CellIndex],
  cells: [Cell],
) {
  require at < before.size, after.size == before.size, plans.follows_from(after[at], before[at])
  require every other, order in before {
    order.packs.is_empty() and (other == at or after[other] == order)
  }

  require every index in 0..cells.size {
    free.has(index) or plans.cells_in_orders(before).has(index)
  }

  require every index in free {
    is_recorded_in(after[at], index) or is_order_settled(index, after[at], cells)
  }

  require are_settled(before, cells), keep_good_cells(after, cells)
  claim are_settled(after, cells)

  prove every spare, cell in cells {
    if not cell.is_quarantined { is_settled_in_all(spare, after, cells) }
  } by {
    recorded_cells_are_used(spare, before)
    prove every pack_at, each in before[at].recorded {
      if has_cell(each, spare) { has_cell(after[at].recorded[pack_at], spare) }
    } by {
      good_cell_is_kept(spare, each, after[at].recorded[pack_at], cells)
    }
  }
}

// New packs only use up more cells, and setting a lost pack aside only frees quarantined ones.
pub proof fn new_packs_unsettle_nothing(before: [Order], plan: plans.Plan) {
  require lost_packs.are_set_aside(plan.orders, before, plan.cells)
  claim keep_good_cells(before, plan.cells)
  claim if are_settled(before, plan.cells) {
    older_spares.no_older_cell_fits_a_repair(plan.orders, plan.cells)
  }

  if are_settled(before, plan.cells) {
    prove every order in plan.orders {
      every recorded in order.recorded {
        every spare in 0..plan.cells.size {
          plans.cells_in_orders(plan.orders).has(spare)
            or is_settled(spare, recorded, order.design, plan.cells)
        }
      }
    } by {
      recorded_cells_are_used(spare, plan.orders)
    }
  }
}
