// Why turning new packs into repairs breaks no rule that held of them: no cell becomes unused, and
// no order comes to want a pack that it didn't.
part of lost_packs

// Apart from their new packs, the orders differ only in that the lost packs are left out.
pub spec fn are_set_aside(orders: [Order], before: [Order], cells: [Cell]) -> Bool {
  orders.size == before.size
    and every at, order in orders { is_set_aside(order, before[at], cells) }
}

spec fn is_set_aside(order: Order, before: Order, cells: [Cell]) -> Bool {
  order.design == before.design
    and order.recorded == before.recorded.filter(each => not is_lost(each, cells))
}

pub spec fn are_rebuilt(orders: [Order], before: [Order], served: [Order], cells: [Cell]) -> Bool {
  orders.size == before.size
    and orders.size <= served.size
    and every at, order in orders { is_rebuilt(order, before[at], served[at].packs, cells) }
}

spec fn is_rebuilt(order: Order, before: Order, packs: [Pack], cells: [Cell]) -> Bool {
  order.design == before.design
    and order.recorded.size == before.recorded.size
    and every at, each in order.recorded {
      is_kept_or_rebuilt(each, before.recorded[at], packs, cells)
        and (order.packs.is_empty() or not is_lost(each, cells))
    }
    and every pack in order.packs { packs.has(pack) }
    and every pack in packs {
      order.packs.has(pack) or any each in order.recorded { is_repaired_as(each, pack) }
    }
    and packs.size - order.packs.size <= before.recorded.count(each => is_lost(each, cells))
}

spec fn is_kept_or_rebuilt(
  recorded: Recorded,
  before: Recorded,
  packs: [Pack],
  cells: [Cell],
) -> Bool {
  recorded == before
    or (is_lost(before, cells)
      and plans.is_same_or_repaired(recorded, before)
      and any pack in packs { is_repaired_as(recorded, pack) })
}

spec fn is_repaired_as(recorded: Recorded, pack: Pack) -> Bool {
  recorded.state is :repaired(_, now) and now == pack
}

proof fn cell_stays_used(
  index: CellIndex,
  order: Order,
  before: Order,
  served: Order,
  cells: [Cell],
) {
  require is_set_aside(served, before, cells), is_rebuilt(order, before, served.packs, cells)
  claim if plans.cells_in_order(served).has(index) { plans.cells_in_order(order).has(index) }
}

pub proof fn rules_still_hold(orders: [Order], before: [Order], served: [Order], cells: [Cell]) {
  require are_set_aside(served, before, cells), are_rebuilt(orders, before, served, cells)
  require rotation.no_older_cell_fits_a_new_pack(served, cells)
  require priority.earlier_designs_come_first(served, cells)
  claim plans.follow_from(orders, before) and lost_packs_come_first(orders, cells)
  claim rotation.no_older_cell_fits_a_new_pack(orders, cells)
  claim if older_spares.no_older_cell_fits_a_repair(served, cells) {
    older_spares.no_older_cell_fits_a_repair(orders, cells)
  }

  claim priority.earlier_designs_come_first(orders, cells)

  prove every index in 0..cells.size {
    if plans.cells_in_orders(served).has(index) { plans.cells_in_orders(orders).has(index) }
  } by {
    prove every at, order in orders {
      if plans.cells_in_order(served[at]).has(index) { plans.cells_in_order(order).has(index) }
    } by {
      cell_stays_used(index, order, before[at], served[at], cells)
    }
  }

  prove every at, order in orders { plans.pack_count(served[at]) <= plans.pack_count(order) }
}
