// All that's special about a pack that's lost, which means that it's on hold and every one of its
// cells has failed. It needs just what a new pack does, and gets two chances:
// - The search for repairs tries it in its turn, unless an earlier lost pack's search has failed.
// - If it's still on hold, its order wants one more new pack, and the first one made rebuilds it.
part proofs/lost_packs

import ./plans { CellIndex, Order, Pack, Plan, Recorded }
import ./priority
import ./repairs/older_spares
import ./rotation
import ./stock { Cell }

// No pack that has lost every cell is on hold while a new pack of its design is made.
pub spec fn lost_packs_come_first(orders: [Order], cells: [Cell]) -> Bool {
  every order in orders {
    order.packs.is_empty() or every each in order.recorded { not is_lost(each, cells) }
  }
}

spec fn is_lost(recorded: Recorded, cells: [Cell]) -> Bool {
  :held(pack) = recorded.state else return false
  have_all_failed(pack, cells)
}

spec fn have_all_failed(pack: Pack, cells: [Cell]) -> Bool {
  every index in plans.cells_in_pack(pack) { index < cells.size and cells[index].is_quarantined }
}

fn has_lost_every_cell(pack: Pack, cells: [Cell]) -> Bool {
  claim result == have_all_failed(pack, cells)

  pack.groups.flatten().all(index => cells[index].is_quarantined)
}

fn lost_pack(recorded: Recorded, cells: [Cell]) -> Pack? {
  claim (result is not none) == is_lost(recorded, cells)
  claim if result is some(pack) { recorded.state is :held(held) and held == pack }

  if recorded.state is :held(pack) and has_lost_every_cell(pack, cells) { pack } else { none }
}

// One design's lost packs all need the same search for repairs, so it only has to fail once.
pub type Attempts { has_given_up: Bool }

pub fn Attempts.new() -> Attempts { Attempts { has_given_up: false } }

pub fn Attempts.should_skip(self, pack: Pack, cells: [Cell]) -> Bool {
  @has_given_up and has_lost_every_cell(pack, cells)
}

pub fn Attempts.note_failure(edit self, pack: Pack, cells: [Cell]) {
  if has_lost_every_cell(pack, cells) { @has_given_up = true }
}

// Returns the orders with their lost packs left out, so that each wants that many more new ones.
pub fn set_aside(orders: [Order], cells: [Cell]) -> List<Order> {
  claim are_set_aside(result, orders, cells)

  orders.map(order => Order {
    ..order,
    recorded: order.recorded.filter(each => lost_pack(each, cells) is none),
  })
}

// `served` is the orders without their lost packs, once they've been given new ones.
pub fn rebuilt(orders: [Order], served: [Order], cells: [Cell]) -> List<Order> {
  claim are_rebuilt(result, orders, served, cells)

  List.filled_by(orders.size, at => rebuilt_with(served[at].packs, orders[at], cells))
}

// The first packs repair the order's lost ones, by number, and the rest are its new packs.
fn rebuilt_with(packs: [Pack], order: Order, cells: [Cell]) -> Order {
  claim is_rebuilt(result, order, packs, cells)

  var recorded = copy order.recorded, used = 0
  for at, each in order.recorded {
    invariant 0 <= used <= packs.size and recorded.size == order.recorded.size
    invariant every done in 0..at {
      is_kept_or_rebuilt(recorded[done], order.recorded[done], packs, cells)
        and (used == packs.size or not is_lost(recorded[done], cells))
    }

    if used < packs.size and lost_pack(each, cells) is some(was) {
      recorded[at].state = :repaired(was, packs[used])
      used += 1
    }
  }

  Order { design: order.design, recorded, packs: packs[used..] }
}
