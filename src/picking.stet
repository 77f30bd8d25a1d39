// The order in which to take the cells from their trays.
import ./plans { CellIndex, Order, Plan }

// A cell, and where it goes: the positions of its order in the plan, its pack in that order, and
// its group in that pack.
pub data Pick { index: CellIndex, order: Size, pack: Size, group: Size }

spec fn newly_chosen(orders: [Order]) -> [CellIndex] {
  orders.flat_map(order => order.packs.flat_map(pack => plans.cells_in_pack(pack)))
}

// Each tray is visited once, and its slots in order.
pub fn picking_order(plan: Plan) -> List<Pick> {
  // Each newly chosen cell is picked once, and nothing else is.
  claim is_permutation(result.map(pick => pick.index), newly_chosen(plan.orders))

  // A cell is sent to the group that the assembly map shows it in.
  claim every pick in result { is_as_planned(pick, plan) }

  // A picker never has to go back to an earlier tray or slot.
  claim every at in 1..result.size {
    plan.cells[result[at - 1].index].place() <= plan.cells[result[at].index].place()
  }

  var picks = picks_by_pack(plan)
  picks.sort_by(pick => plan.cells[pick.index].place())
  picks
}

fn picks_by_pack(plan: Plan) -> List<Pick> {
  claim result.map(pick => pick.index) == newly_chosen(plan.orders)
  claim every pick in result { is_as_planned(pick, plan) }

  var picks = List<Pick>()
  for order_at, order in plan.orders {
    invariant picks.map(pick => pick.index) == newly_chosen(plan.orders[..order_at])

    spec before_order = picks.map(pick => pick.index)
    for pack_at, pack in order.packs {
      invariant picks.map(pick => pick.index)
        == before_order + order.packs[..pack_at].flat_map(done => plans.cells_in_pack(done))

      spec before_pack = picks.map(pick => pick.index)
      for group_at, group in pack.groups {
        invariant picks.map(pick => pick.index)
          == before_pack + pack.groups[..group_at].flat_map(done => done)

        picks.append(group.map(index => Pick {
          index,
          order: order_at,
          pack: pack_at,
          group: group_at,
        }))
      }
    }
  }

  picks
}

spec fn is_as_planned(pick: Pick, plan: Plan) -> Bool {
  order = plan.orders.get(pick.order) else return false
  pack = order.packs.get(pick.pack) else return false
  group = pack.groups.get(pick.group) else return false
  group.has(pick.index)
}
