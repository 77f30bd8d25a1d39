// Decides which cells each design is offered, and in what order.
import ./designs { Design }
import ./matching
import ./plans { CellIndex, Order, Plan }
import ./readings { Reading }
import ./rotation
import ./similar { Tolerance }
import ./stock { Cell }

// Unusual cells have the fewest partners, so they go first, while those partners are still free.
// What's left at the end is then the middle of the stock, which is the easiest to match later.
fn unusual_first(available: [Reading], design: Design) -> List<Reading> {
  if available.is_empty() { return [] }
  tolerance = Tolerance.of(design)
  median_capacity = available.map(cell => cell.capacity).sorted()[available.size / 2]
  median_resistance = available.map(cell => cell.resistance).sorted()[available.size / 2]
  available.sorted_by(cell => {
    x = F64(cell.capacity - median_capacity) / F64(tolerance.capacity + 1)
    y = F64(cell.resistance - median_resistance) / F64(tolerance.resistance + 1)
    -(x * x + y * y)
  })
}

// The orders in which a design may be offered its cells, with the preferred one first.
type Sequence = oldest | unusual | weakest | strongest

fn queue_of(
  sequence: Sequence,
  available: [Reading],
  design: Design,
  cells: [Cell],
) -> List<Reading> {
  match sequence {
    :oldest => unusual_first(available, design).sorted_by(cell => cells[cell.index].age_rank)
    :unusual => unusual_first(available, design)
    :weakest => available.sorted_by(cell => cell.capacity)
    :strongest => available.sorted_by(cell => -cell.capacity)
  }
}

// Which order a cell is being kept for, from the point of view of the one that's being filled.
type Hold = this_order | nobody | later_order

fn hold_of(holder: Size?, order_at: Size) -> Hold {
  match holder {
    some(at) if at == order_at => :this_order
    some(at) if at > order_at => :later_order
    else => :nobody
  }
}

// Going by age can strand cells that newer ones would have matched. So if it leaves the order
// short, other sequences are tried, and one is kept only if it makes more packs.
fn fill_order(
  design: Design,
  available: [Reading],
  cells: [Cell],
  hold: fn(CellIndex) -> Hold,
) -> Order {
  claim result.design == design

  most_possible = min(design.quantity, available.size / design.cell_count())
  var best = Order { design, packs: [] }
  for sequence in Sequence.all {
    if best.packs.size == most_possible { break }
    var queue = queue_of(sequence, available, design, cells)
    queue.sort_by_int(cell => Int(hold(cell.index)))
    packs = matching.make_packs(design, queue)
    if packs.size > best.packs.size { best.packs = packs }
  }

  best
}

// Serves the designs in the order that they're listed. `holders` maps a cell to the position of the
// design that it's kept for, and the designs before that one take it only as a last resort.
fn fill_orders(
  cells: [Cell],
  wanted: [Design],
  holders: Map<CellIndex, Size> = Map(),
) -> List<Order> {
  claim plans.are_for(result, wanted)

  var orders = List<Order>()
  for at, design in wanted {
    available = readings.accepted_by(design, plans.unused_cells(cells, orders), cells)
    orders.push(fill_order(design, available, cells, index => hold_of(holders.get(index), at)))
  }

  orders
}

// Finds the cells that the short orders would use if they had the stock to themselves.
fn holds_for_short_orders(cells: [Cell], orders: [Order]) -> Map<CellIndex, Size> {
  only_short = orders.map(order => Design {
    ..order.design,
    quantity: if order.shortfall() > 0 { order.design.quantity } else { 0 },
  })

  var holders = Map<CellIndex, Size>()
  for at, order in fill_orders(cells, only_short) {
    for index in plans.used_cells([order]) { holders[index] = at }
  }

  holders
}

// An easy design may take the only cells that a later one could use. So there's a second try, which
// keeps cells for the short orders. It's used if the first order that it changes gains packs.
fn share_stock(cells: [Cell], wanted: [Design]) -> List<Order> {
  claim plans.are_for(result, wanted)

  first_try = fill_orders(cells, wanted)
  if first_try.size < 2 or first_try[1..].all(order => order.shortfall() == 0) { return first_try }

  second_try = fill_orders(cells, wanted, holds_for_short_orders(cells, first_try))
  if pack_counts(second_try) > pack_counts(first_try) { second_try } else { first_try }
}

fn pack_counts(orders: [Order]) -> List<Int> { orders.map(order => order.packs.size) }

// Adds the packs that the unused cells can make for short orders, and returns true if there are
// any.
fn top_up(edit orders: List<Order>, cells: [Cell]) -> Bool {
  claim result or orders == old orders
  claim plans.are_for(orders, (old orders).map(order => order.design))

  var has_added = false
  for at in 0..orders.size {
    if orders[at].shortfall() == 0 { continue }
    missing = Design { ..orders[at].design, quantity: orders[at].shortfall() }
    available = readings.accepted_by(missing, plans.unused_cells(cells, orders), cells)
    packs = matching.make_packs(missing, queue_of(:oldest, available, missing, cells))
    if not packs.is_empty() { has_added = true }
    orders[at].packs.append(packs)
  }

  has_added
}

pub fn make_plan(cells: [Cell], wanted: [Design]) -> Plan {
  // The packs are judged by the cells and designs that were given, and not by altered copies.
  claim result.cells == cells and plans.are_for(result.orders, wanted)
  claim rotation.leaves_no_older_cell(result.orders, result.cells)

  var orders = share_stock(cells, wanted)

  // The newer cells that are taken out may complete another pack, which may have newer cells too.
  while rotation.use_older_cells(edit orders, cells) {
    if not top_up(edit orders, cells) { break }
  }

  plans.approve(cells, orders) else panic("the search only proposes packs that keep the rules")
}
