// Makes room for an order that's short, since an earlier one may have taken the only cells that it
// could use.
import ./offers { Sequence }
import ./plans { Order, Pack }
import ./rearranging
import ./stock { Cell }

// Each smaller quantity that's tried for a short order is another pass over the stock. Together
// they go over no more than this many cells, so that a large run stays quick.
const retry_budget = 50_000

// The `last` order to be served is short. An earlier one is `easy` if it was filled in its own
// turn, with no room made for it. Only those are asked to give up cells, and to make do with
// others.
pub data Shortage { orders: [Order], last: Size, easy: [Size], cells: [Cell] }

// Returns the orders with the most room that's found, or as they were if there's none.
//
// Keeping room for too many packs can spoil it for all of them, and room for a few may let in more.
// So smaller counts are tried as well as the whole order.
pub fn Shortage.with_most_room(self) -> List<Order> {
  claim plans.are_same_orders(result, @orders)

  var best = copy @orders
  if @try_each_count(edit best) is some(highest_untried) {
    @sample_counts(edit best, highest_untried)
  }

  best
}

// Goes down from the whole order. If the budget runs out, returns the count that was to be next.
fn Shortage.try_each_count(self, edit best: List<Order>) -> Size? {
  claim best == old best or plans.are_same_orders(best, @orders)

  floor = @orders[@last].packs.size
  var count = @cells.size, budget = retry_budget
  while best[@last].wanted_count() > 0 {
    if budget < 0 { return count }
    if count <= floor { break }
    wanted = @packs_within_reach(count)
    if wanted.size <= floor { break }
    @try_room_for(wanted, edit best)
    count = wanted.size - 1
    budget -= @cells.size
  }

  none
}

// Goes up from the best so far, in strides that double while they succeed. A count that fails
// lowers the ceiling, and no stride goes more than halfway to that.
fn Shortage.sample_counts(self, edit best: List<Order>, highest: Size) {
  claim best == old best or plans.are_same_orders(best, @orders)

  var ceiling = highest, stride = 1
  while best[@last].wanted_count() > 0 {
    floor = best[@last].packs.size
    if ceiling <= floor { break }
    count = floor + min(stride, (ceiling - floor).ceil_div(2))
    wanted = @packs_within_reach(count)
    if wanted.size <= floor { break }
    @try_room_for(wanted, edit best)
    if best[@last].packs.size < count {
      ceiling = wanted.size - 1
    } else {
      stride = 2 * (count - floor)
    }
  }
}

// Returns up to `count` packs that the last order would make if the easy ones gave their cells
// back.
fn Shortage.packs_within_reach(self, count: Size) -> List<Pack> {
  var emptied = copy @orders
  for at in @easy + [@last] { emptied[at].packs.clear() }
  design = @orders[@last].design
  available = offers.cells_left_for(design, emptied, @cells)
  most_wanted = min(count, emptied[@last].wanted_count())
  offers.packs_of(design, most_wanted, available, Sequence.all, @cells)
}

// Of two outcomes, the better has more packs for the first design on which they differ.
fn Shortage.try_room_for(self, wanted: [Pack], edit best: List<Order>) {
  claim best == old best or plans.are_same_orders(best, @orders)

  if @with_room_for(wanted) is some(changed)
      and plans.new_pack_counts(changed) > plans.new_pack_counts(best) {
    best = changed
  }
}

// The easy orders' packs that hold the wanted ones' cells are made again, of other cells where
// that's possible, and then so are the last order's. Returns none unless that makes more packs, and
// costs no earlier order one.
fn Shortage.with_room_for(self, wanted: [Pack]) -> List<Order>? {
  claim if result is some(changed) { plans.are_same_orders(changed, @orders) }

  kept = Set.of(wanted.flat_map(pack => pack.groups.flatten()))
  var changed = copy @orders
  changed[@last].packs.clear()
  for at in @easy {
    changed[at].packs.retain(pack => not pack.groups.flatten().any(index => kept.has(index)))
  }

  for at in @easy {
    offers.add_packs(edit changed, at, Sequence.all, @cells, index => kept.has(index))
    if changed[at].wanted_count() > 0 { return none }
  }

  offers.add_packs(edit changed, @last, Sequence.all, @cells, index => not kept.has(index))
  if changed[@last].packs.size <= @orders[@last].packs.size { return none }

  // Cells are now left over that the earlier orders haven't been offered.
  offers.add_packs_by_age(edit changed, @cells, first: 0, last: @last)
  rearranging.rearrange(edit changed, @cells, first: 0, last: @last)
  if any at in 0..@last { changed[at].packs.size < @orders[at].packs.size } { return none }
  changed
}
