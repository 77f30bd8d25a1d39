// Improves the new packs that have been made, by bringing in older cells, and by handing packs to
// earlier designs.
import ./offers
import ./plans { Order, Pack }
import ./priority
import ./rotation
import ./stock { Cell }

// Returns the age ranks of the pack's oldest cell and its newest.
fn ages_of(pack: Pack, cells: [Cell]) -> (Size, Size) {
  ranks = pack.groups.flatten().map(index => cells[index].age_rank).sorted()
  (ranks[0], ranks[ranks.size - 1])
}

// Older cells may be unlike every pack, and yet make one of their own. It takes the place of a pack
// whose cells are all newer. Returns true if any did.
fn replace_newer_packs(edit orders: List<Order>, cells: [Cell], first: Size) -> Bool {
  claim plans.are_same_orders(orders, old orders)

  var has_changed = false
  for at in first..orders.size {
    starts = orders[at].packs.map(pack => ages_of(pack, cells).0)
    latest_start = starts.max() else continue
    design = orders[at].design
    older = offers.cells_left_for(design, orders, cells)
      .filter(cell => cells[cell.index].age_rank < latest_start)
    newest_first = List.filled_by(starts.size, place => place).sorted_by(place => -starts[place])
    for turn, pack in offers.packs_of(design, starts.size, older, [:oldest], cells) {
      place = newest_first[turn]
      if ages_of(pack, cells).1 < starts[place] {
        orders[at].packs[place] = pack
        has_changed = true
      }
    }
  }

  has_changed
}

// The newer cells that are taken out may complete another pack, which may have newer cells too.
fn rotate_and_refill(edit orders: List<Order>, cells: [Cell], first: Size, last: Size) {
  claim plans.are_same_orders(orders, old orders)

  while rotation.use_older_cells(edit orders, cells, first)
      or replace_newer_packs(edit orders, cells, first) {
    offers.add_packs_by_age(edit orders, cells, first, last)
  }
}

// Once a pack is handed to an earlier design, both designs search again, since one has lost a pack
// and the other had missed it. Packs only ever move up the list, so this ends.
pub fn rearrange(edit orders: List<Order>, cells: [Cell], first: Size, last: Size) {
  claim plans.are_same_orders(orders, old orders)

  var start = first
  loop {
    rotate_and_refill(edit orders, cells, start, last)
    counts = plans.new_pack_counts(orders)
    if not priority.hand_over(edit orders, cells, start) { return }
    start = 0
    for at in 0..=last {
      if orders[at].packs.size != counts[at] {
        offers.add_packs(edit orders, at, offers.Sequence.all, cells)
      }
    }
  }
}
