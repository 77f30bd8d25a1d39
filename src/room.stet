// Makes room for the `last` order to be served, when it's short. An earlier order is `easy` if it
// was filled in its own turn, with no room made for it. So it may be able to use other cells, and
// give up those that the last one needs.
import ./offers { Sequence }
import ./plans { Order, Pack }
import ./rearranging
import ./stock { Cell }

// Each smaller quantity that's tried for a short order is another pass over the stock. Together
// they go over no more than this many cells, so that a large run stays quick.
const retry_budget = 50_000

// Returns up to `count` packs that the last order to be served would make if the easy ones gave
// their cells back.
fn packs_within_reach(
  count: Size,
  orders: [Order],
  last: Size,
  easy: [Size],
  cells: [Cell],
) -> List<Pack> {
  var emptied = copy orders
  for at in easy + [last] { emptied[at].packs.clear() }
  design = orders[last].design
  available = offers.cells_left_for(design, emptied, cells)
  offers.packs_of(design, min(count, emptied[last].wanted_count()), available, Sequence.all, cells)
}

// The easy orders' packs that hold the wanted ones' cells are made again, of other cells where
// that's possible, and then so are the last order's. Returns none unless that makes more packs, and
// costs no earlier order one.
fn with_room_for(
  wanted: [Pack],
  orders: [Order],
  last: Size,
  easy: [Size],
  cells: [Cell],
) -> List<Order>? {
  claim if result is some(changed) { plans.are_same_orders(changed, orders) }

  kept = Set.of(wanted.flat_map(pack => pack.groups.flatten()))
  var changed = copy orders
  changed[last].packs.clear()
  for at in easy {
    changed[at].packs.retain(pack => not pack.groups.flatten().any(index => kept.has(index)))
  }

  for at in easy {
    offers.add_packs(edit changed, at, Sequence.all, cells, index => kept.has(index))
    if changed[at].wanted_count() > 0 { return none }
  }

  offers.add_packs(edit changed, last, Sequence.all, cells, index => not kept.has(index))
  if changed[last].packs.size <= orders[last].packs.size { return none }

  // Cells are now left over that the earlier orders haven't been offered.
  offers.add_packs_by_age(edit changed, cells, first: 0, last: last)
  rearranging.rearrange(edit changed, cells, first: 0, last: last)
  if any at in 0..last { changed[at].packs.size < orders[at].packs.size } { return none }
  changed
}

// An easy order may have taken the only cells that the last one could use.
//
// Keeping room for too many packs can spoil it for all of them, and room for a few may let in more.
// So after the whole order, each smaller count is tried while the budget lasts. The rest are
// sampled in strides, from the best so far upward.
pub fn with_room_for_last(orders: [Order], last: Size, easy: [Size], cells: [Cell]) -> List<Order> {
  claim plans.are_same_orders(result, orders)

  var best = copy orders, ceiling = cells.size, stride = 1, budget = retry_budget
  while best[last].wanted_count() > 0 {
    tries_each = budget >= 0
    floor = if tries_each { orders[last].packs.size } else { best[last].packs.size }
    if ceiling <= floor { break }
    count = if tries_each { ceiling } else { floor + min(stride, (ceiling - floor).ceil_div(2)) }
    wanted = packs_within_reach(count, orders, last, easy, cells)
    if wanted.size <= floor { break }
    if with_room_for(wanted, orders, last, easy, cells) is some(changed)
        and plans.new_pack_counts(changed) > plans.new_pack_counts(best) {
      best = changed
    }

    if tries_each or best[last].packs.size < count {
      ceiling = wanted.size - 1
    } else {
      stride = 2 * (count - floor)
    }

    budget -= cells.size
  }

  best
}
