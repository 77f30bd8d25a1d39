// The order in which to take the cells from their trays.
part proofs/picking

import ./plans { CellIndex, Order, Pack, Plan }
import ./stock { Cell }

// A cell, and where it goes: the position of its order in the plan, the number of its pack, and the
// position of its group in that pack.
pub data Pick { index: CellIndex, order: Size, pack: plans.Number, group: Size }

spec fn arrivals_in(recorded: [plans.Recorded], cells: [Cell]) -> [CellIndex] {
  recorded.flat_map(each => each.replacements(cells).map(change => change.arriving))
}

spec fn replacements_in(orders: [Order], cells: [Cell]) -> [CellIndex] {
  orders.flat_map(order => arrivals_in(order.recorded, cells))
}

spec fn cells_in_new_packs(orders: [Order]) -> [CellIndex] {
  orders.flat_map(order => order.packs.flat_map(pack => plans.cells_in_pack(pack)))
}

// Each tray is visited once, and its slots in order.
pub fn picking_order(plan: Plan) -> List<Pick> {
  // Each newly chosen cell is picked once, and nothing else is.
  claim is_permutation(
    result.map(pick => pick.index),
    replacements_in(plan.orders, plan.cells) + cells_in_new_packs(plan.orders),
  )

  // A cell is sent to the group that the assembly map shows it in.
  claim every pick in result { is_as_planned(pick, plan) }

  // A picker never has to go back to an earlier tray or slot.
  claim every at in 1..result.size {
    plan.cells[result[at - 1].index].place() <= plan.cells[result[at].index].place()
  }

  var picks = picks_for_repairs(plan) + picks_for_new_packs(plan)
  picks.sort_by(pick => plan.cells[pick.index].place())
  picks
}

fn picks_for_repairs(plan: Plan) -> List<Pick> {
  claim result.map(pick => pick.index) == replacements_in(plan.orders, plan.cells)
  claim every pick in result { is_as_planned(pick, plan) }
  claim every order in plan.orders {
    every each in order.recorded { has_new_cells_of(each, result) }
  }

  var picks = List<Pick>()
  for order_at, order in plan.orders {
    for recorded in order.recorded {
      changes = recorded.replacements(plan.cells)

      // Each replacement is in the group that it's sent to.
      prove every change in changes {
        recorded.state is :repaired(_, now)
          and change.group < now.groups.size
          and now.groups[change.group].has(change.arriving)
      }

      prove every index: CellIndex {
        if is_new_to(recorded, index) { changes.any(change => change.arriving == index) }
      } by {
        new_cell_is_a_replacement(index, recorded, plan.cells)
      }

      picks.append(changes.map(change => Pick {
        index: change.arriving,
        order: order_at,
        pack: recorded.number,
        group: change.group,
      }))
    }
  }

  picks
}

fn picks_for_new_packs(plan: Plan) -> List<Pick> {
  claim result.map(pick => pick.index) == cells_in_new_packs(plan.orders)
  claim every pick in result { is_as_planned(pick, plan) }

  var picks = List<Pick>()
  for order_at, order in plan.orders {
    spec before_order = picks.map(pick => pick.index)
    for pack_at, pack in order.packs {
      invariant picks.map(pick => pick.index)
        == before_order + order.packs[..pack_at].flat_map(done => plans.cells_in_pack(done))

      spec before_pack = picks.map(pick => pick.index)
      for group_at, group in pack.groups {
        invariant picks.map(pick => pick.index)
          == before_pack + pack.groups[..group_at].flat_map(done => done)

        picks.append(group.map(index => Pick {
          index,
          order: order_at,
          pack: order.number_of_new(pack_at),
          group: group_at,
        }))
      }
    }
  }

  picks
}

spec fn is_as_planned(pick: Pick, plan: Plan) -> Bool {
  order = plan.orders.get(pick.order) else return false
  any at, pack in order.packs {
    pick.pack == order.highest_recorded() + at + 1 and is_in(pack, pick)
  }
    or any each in order.recorded {
      pick.pack == each.number and each.state is :repaired(_, pack) and is_in(pack, pick)
    }
}

spec fn is_in(pack: Pack, pick: Pick) -> Bool {
  group = pack.groups.get(pick.group) else return false
  group.has(pick.index)
}
