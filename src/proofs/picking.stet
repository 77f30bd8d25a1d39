// Why no free cell is missing from both the picking order and the leftovers, or is in both.
part of picking

// A cell that's free at the start, as a dismantled pack's are, is picked just if it ends up in a
// pack. If it doesn't, `leftovers_of` lists it.
pub proof fn free_cell_is_picked_if_packed(index: CellIndex, plan: Plan, given: [Order]) {
  require plans.are_untouched(given), plans.follow_from(plan.orders, given)
  require not plans.cells_in_orders(given).has(index)
  claim if picking_order(plan) returns picks {
    picks.map(pick => pick.index).has(index) == plans.cells_in_orders(plan.orders).has(index)
  }

  prove every order_at, order in plan.orders {
    every at, each in order.recorded {
      is_new_to(each, index) == plans.cells_in_recorded(each).has(index)
    }
  } by {
    prove not plans.cells_in_recorded(given[order_at].recorded[at]).has(index)
  }

  prove plans.cells_in_orders(plan.orders).has(index)
    == (cells_in_new_packs(plan.orders).has(index) or any order in plan.orders {
      any each in order.recorded { is_new_to(each, index) }
    })

  prove every pick: Pick {
    if is_as_planned(pick, plan) { plans.cells_in_orders(plan.orders).has(pick.index) }
  } by {
    picked_cell_is_packed(pick, plan)
  }
}

proof fn picked_cell_is_packed(pick: Pick, plan: Plan) {
  require is_as_planned(pick, plan)
  claim plans.cells_in_orders(plan.orders).has(pick.index)

  order = plan.orders[pick.order]
  prove every pack in order.packs {
    not is_in(pack, pick) or plans.cells_in_pack(pack).has(pick.index)
  }

  prove every each in order.recorded {
    if each.state is :repaired(_, pack) and is_in(pack, pick) {
      plans.cells_in_recorded(each).has(pick.index)
    }
  }

  prove plans.cells_in_order(order).has(pick.index)
}

spec fn is_new_to(recorded: plans.Recorded, index: CellIndex) -> Bool {
  opaque
  :repaired(was, now) = recorded.state else return false
  plans.cells_in_pack(now).has(index) and not plans.cells_in_pack(was).has(index)
}

spec fn has_new_cells_of(recorded: plans.Recorded, picks: [Pick]) -> Bool {
  every index: CellIndex {
    not is_new_to(recorded, index) or any pick in picks { pick.index == index }
  }
}

// A cell that's new to a repaired pack is where a failed one was.
proof fn new_cell_is_a_replacement(index: CellIndex, recorded: plans.Recorded, cells: [Cell]) {
  require is_new_to(recorded, index)
  require if recorded.state is :repaired(before, after) {
    plans.good_cells_stay_put(before, after, cells)
  }

  claim if recorded.replacements(cells) returns changes {
    changes.any(change => change.arriving == index)
  }

  if recorded.state is :repaired(was, now)
      and now.groups.find_where(members => members.has(index)) is some(group)
      and now.groups[group].find(index) is some(at) {
    prove plans.has_failed_at(was, plans.Place { group, at }, cells)
  }
}
