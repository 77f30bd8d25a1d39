// A pack that has lost every cell needs just what a new pack does. So if the search for repairs
// leaves it on hold, its order asks for one more new pack, and the first that's made repairs it.
part proofs/rebuilding

import ./plans { CellIndex, Order, Pack, Plan, Recorded }
import ./priority
import ./repairs/older_spares
import ./rotation
import ./stock { Cell }

// No pack that has lost every cell is on hold while a new pack of its design is made.
pub spec fn lost_packs_come_first(orders: [Order], cells: [Cell]) -> Bool {
  every order in orders {
    order.packs.is_empty() or every each in order.recorded { not is_lost(each, cells) }
  }
}

spec fn is_lost(recorded: Recorded, cells: [Cell]) -> Bool {
  :held(pack) = recorded.state else return false
  plans.have_all_failed(pack, cells)
}

fn lost_pack(recorded: Recorded, cells: [Cell]) -> Pack? {
  claim (result is not none) == is_lost(recorded, cells)
  claim if result is some(pack) { recorded.state is :held(held) and held == pack }

  if recorded.state is :held(pack) and pack.has_lost_every_cell(cells) { pack } else { none }
}

// Returns the orders as they would be if their lost packs were dismantled.
pub fn without_lost_packs(orders: [Order], cells: [Cell]) -> List<Order> {
  claim are_set_aside(result, orders, cells)

  orders.map(order => Order {
    ..order,
    recorded: order.recorded.map(each => {
      if lost_pack(each, cells) is none { each } else { Recorded { ..each, state: :dismantled } }
    }),
  })
}

// `served` is the orders without their lost packs, once they've been given new ones.
pub fn rebuilt(orders: [Order], served: [Order], cells: [Cell]) -> List<Order> {
  claim are_rebuilt(result, orders, served, cells)

  List.filled_by(orders.size, at => rebuilt_with(served[at].packs, orders[at], cells))
}

// The first packs repair the order's lost ones, by number, and the rest are its new packs.
fn rebuilt_with(packs: [Pack], order: Order, cells: [Cell]) -> Order {
  claim is_rebuilt(result, order, packs, cells)

  var recorded = copy order.recorded, used = 0
  for at, each in order.recorded {
    invariant 0 <= used <= packs.size and recorded.size == order.recorded.size
    invariant every done in 0..at {
      is_kept_or_rebuilt(recorded[done], order.recorded[done], packs, cells)
        and (used == packs.size or not is_lost(recorded[done], cells))
    }

    if used < packs.size and lost_pack(each, cells) is some(was) {
      recorded[at].state = :repaired(was, packs[used])
      used += 1
    }
  }

  Order { design: order.design, recorded, packs: packs[used..] }
}
