// Decides which cells each design is offered, and in what order.
import ./designs { Design }
import ./matching
import ./plans { CellIndex, Order, Pack, Plan }
import ./priority
import ./readings { Reading }
import ./rebuilding
import ./repairs
import ./rotation
import ./similar { Tolerance }
import ./stock { Cell }

// Each smaller quantity that's tried for a short order is another pass over the stock. Together
// they go over no more than this many cells, so that a large run stays quick.
const retry_budget = 50_000

// Unusual cells have the fewest partners, so they go first, while those partners are still free.
// What's left at the end is then the middle of the stock, which is the easiest to match later.
fn unusual_first(available: [Reading], design: Design) -> List<Reading> {
  if available.is_empty() { return [] }
  tolerance = Tolerance.of(design)
  median_capacity = available.map(cell => cell.capacity).sorted()[available.size / 2]
  median_resistance = available.map(cell => cell.resistance).sorted()[available.size / 2]
  available.sorted_by(cell => {
    x = F64(cell.capacity - median_capacity) / F64(tolerance.capacity + 1)
    y = F64(cell.resistance - median_resistance) / F64(tolerance.resistance + 1)
    -(x * x + y * y)
  })
}

// The orders in which a design may be offered its cells, with the preferred one first.
type Sequence = oldest | unusual | weakest | strongest

fn queue_of(
  sequence: Sequence,
  available: [Reading],
  design: Design,
  cells: [Cell],
) -> List<Reading> {
  match sequence {
    :oldest => unusual_first(available, design).sorted_by(cell => cells[cell.index].age_rank)
    :unusual => unusual_first(available, design)
    :weakest => available.sorted_by(cell => cell.capacity)
    :strongest => available.sorted_by(cell => -cell.capacity)
  }
}

fn cells_left_for(design: Design, orders: [Order], cells: [Cell]) -> List<Reading> {
  readings.accepted_by(design, plans.unused_cells(cells, orders), cells)
}

fn is_never_last_resort(_index: CellIndex) -> Bool { false }

// Returns up to `count` packs of the available cells. Going by age can strand cells that newer ones
// would have matched. So while there are too few packs, the next sequence is tried, and it's kept
// only if it makes more. In each, the cells that are a last resort go to the back of the queue.
fn packs_of(
  design: Design,
  count: Int,
  available: [Reading],
  sequences: [Sequence],
  cells: [Cell],
  is_last_resort: fn(CellIndex) -> Bool = is_never_last_resort,
) -> List<Pack> {
  most_possible = min(count, available.size / design.cell_count())
  var best = List<Pack>()
  for sequence in sequences {
    if best.size == most_possible { break }
    var queue = queue_of(sequence, available, design, cells)
    queue.sort_by_int(cell => Int(is_last_resort(cell.index)))
    packs = matching.make_packs(design, count, queue)
    if packs.size > best.size { best = packs }
  }

  best
}

// Adds what it can of the packs that one order lacks, from the unused cells.
fn add_packs(
  edit orders: List<Order>,
  at: Size,
  sequences: [Sequence],
  cells: [Cell],
  is_last_resort: fn(CellIndex) -> Bool = is_never_last_resort,
) {
  claim plans.are_same_orders(orders, old orders)

  count = orders[at].wanted_count()
  if count == 0 { return }
  design = orders[at].design
  available = cells_left_for(design, orders, cells)
  packs = packs_of(design, count, available, sequences, cells, is_last_resort)
  orders[at].packs.append(packs)
}

// Does that for each order from `first` to `last`, but only tries the oldest cells first.
fn add_packs_by_age(edit orders: List<Order>, cells: [Cell], first: Size, last: Size) {
  claim plans.are_same_orders(orders, old orders)

  for at in first..=last { add_packs(edit orders, at, [:oldest], cells) }
}

// Returns up to `count` packs that the last order to be served would make if the easy ones gave
// their cells back.
fn packs_within_reach(
  count: Size,
  orders: [Order],
  last: Size,
  easy: [Size],
  cells: [Cell],
) -> List<Pack> {
  var emptied = copy orders
  for at in easy + [last] { emptied[at].packs.clear() }
  design = orders[last].design
  available = cells_left_for(design, emptied, cells)
  packs_of(design, min(count, emptied[last].wanted_count()), available, Sequence.all, cells)
}

// The easy orders' packs that hold the wanted ones' cells are made again, of other cells where
// that's possible, and then so are the last order's. Returns none unless that makes more packs, and
// costs no earlier order one.
fn with_room_for(
  wanted: [Pack],
  orders: [Order],
  last: Size,
  easy: [Size],
  cells: [Cell],
) -> List<Order>? {
  claim if result is some(changed) { plans.are_same_orders(changed, orders) }

  kept = Set.of(wanted.flat_map(pack => pack.groups.flatten()))
  var changed = copy orders
  changed[last].packs.clear()
  for at in easy {
    changed[at].packs.retain(pack => not pack.groups.flatten().any(index => kept.has(index)))
  }

  for at in easy {
    add_packs(edit changed, at, Sequence.all, cells, index => kept.has(index))
    if changed[at].wanted_count() > 0 { return none }
  }

  add_packs(edit changed, last, Sequence.all, cells, index => not kept.has(index))
  if changed[last].packs.size <= orders[last].packs.size { return none }

  // Cells are now left over that the earlier orders haven't been offered.
  add_packs_by_age(edit changed, cells, first: 0, last: last)
  settle(edit changed, cells, first: 0, last: last)
  if any at in 0..last { changed[at].packs.size < orders[at].packs.size } { return none }
  changed
}

fn pack_counts(orders: [Order]) -> List<Int> { orders.map(order => order.packs.size) }

// An easy order may have taken the only cells that the last one could use.
//
// Keeping room for too many packs can spoil it for all of them, and room for a few may let in more.
// So after the whole order, each smaller count is tried while the budget lasts. The rest are
// sampled in strides, from the best so far upward.
fn with_room_for_last(orders: [Order], last: Size, easy: [Size], cells: [Cell]) -> List<Order> {
  claim plans.are_same_orders(result, orders)

  var best = copy orders, ceiling = cells.size, stride = 1, budget = retry_budget
  while best[last].wanted_count() > 0 {
    tries_each = budget >= 0
    floor = if tries_each { orders[last].packs.size } else { best[last].packs.size }
    if ceiling <= floor { break }
    count = if tries_each { ceiling } else { floor + min(stride, (ceiling - floor).ceil_div(2)) }
    wanted = packs_within_reach(count, orders, last, easy, cells)
    if wanted.size <= floor { break }
    if with_room_for(wanted, orders, last, easy, cells) is some(changed)
        and pack_counts(changed) > pack_counts(best) {
      best = changed
    }

    if tries_each or best[last].packs.size < count {
      ceiling = wanted.size - 1
    } else {
      stride = 2 * (count - floor)
    }

    budget -= cells.size
  }

  best
}

// Returns the age ranks of the pack's oldest cell and its newest.
fn ages_of(pack: Pack, cells: [Cell]) -> (Size, Size) {
  ranks = pack.groups.flatten().map(index => cells[index].age_rank).sorted()
  (ranks[0], ranks[ranks.size - 1])
}

// Older cells may be unlike every pack, and yet make one of their own. It takes the place of a pack
// whose cells are all newer. Returns true if any did.
fn replace_newer_packs(edit orders: List<Order>, cells: [Cell], first: Size) -> Bool {
  claim plans.are_same_orders(orders, old orders)

  var has_changed = false
  for at in first..orders.size {
    starts = orders[at].packs.map(pack => ages_of(pack, cells).0)
    latest_start = starts.max() else continue
    design = orders[at].design
    older = cells_left_for(design, orders, cells)
      .filter(cell => cells[cell.index].age_rank < latest_start)
    newest_first = List.filled_by(starts.size, place => place).sorted_by(place => -starts[place])
    for turn, pack in packs_of(design, starts.size, older, [:oldest], cells) {
      place = newest_first[turn]
      if ages_of(pack, cells).1 < starts[place] {
        orders[at].packs[place] = pack
        has_changed = true
      }
    }
  }

  has_changed
}

// The newer cells that are taken out may complete another pack, which may have newer cells too.
fn rotate_and_refill(edit orders: List<Order>, cells: [Cell], first: Size, last: Size) {
  claim plans.are_same_orders(orders, old orders)

  while rotation.use_older_cells(edit orders, cells, first)
      or replace_newer_packs(edit orders, cells, first) {
    add_packs_by_age(edit orders, cells, first, last)
  }
}

// Once a pack is handed to an earlier design, both designs search again, since one has lost a pack
// and the other had missed it. Packs only ever move up the list, so this ends.
fn settle(edit orders: List<Order>, cells: [Cell], first: Size, last: Size) {
  claim plans.are_same_orders(orders, old orders)

  var start = first
  loop {
    rotate_and_refill(edit orders, cells, start, last)
    counts = pack_counts(orders)
    if not priority.hand_over(edit orders, cells, start) { return }
    start = 0
    for at in 0..=last {
      if orders[at].packs.size != counts[at] { add_packs(edit orders, at, Sequence.all, cells) }
    }
  }
}

// Each design gets all the packs that it can before the next is looked at, and room is made for a
// later one only if that lowers no earlier order's count.
fn share_stock(cells: [Cell], given: [Order]) -> List<Order> {
  claim plans.are_same_orders(result, given)

  var orders = copy given, easy = List<Size>()
  for at in 0..given.size {
    add_packs(edit orders, at, Sequence.all, cells)
    settle(edit orders, cells, first: at, last: at)
    if orders[at].wanted_count() == 0 {
      easy.push(at)
    } else if not easy.is_empty() {
      orders = with_room_for_last(orders, at, easy, cells)
    }
  }

  orders
}

pub fn make_plan(cells: [Cell], given: [Order]) -> Plan {
  // The packs are judged by the cells and designs that were given, and not by altered copies.
  claim result.cells == cells and plans.follow_from(result.orders, given)
  claim rotation.leaves_no_older_cell(result.orders, result.cells)
  claim if plans.are_untouched(given) { repairs.leaves_no_older_cell(result.orders, result.cells) }
  claim priority.earlier_designs_come_first(result.orders, result.cells)
  claim rebuilding.lost_packs_come_first(result.orders, result.cells)

  var repaired = copy given
  repairs.repair_packs(edit repaired, cells)
  var orders = share_stock(cells, rebuilding.without_lost_packs(repaired, cells))

  // Each order was settled in its turn. The claims rest on this pass over them all.
  loop {
    _ = rotation.use_older_cells(edit orders, cells)
    if not priority.hand_over(edit orders, cells) { break }
  }

  draft = approved(cells, orders)
  proof repairs.new_packs_unsettle_nothing(repaired, draft)
  plan = approved(cells, rebuilding.rebuilt(repaired, draft.orders, cells))
  proof rebuilding.rules_still_hold(plan.orders, repaired, draft.orders, cells)
  plan
}

fn approved(cells: [Cell], take orders: List<Order>) -> Plan {
  plans.approve(cells, orders) else panic("the search only proposes packs that keep the rules")
}
