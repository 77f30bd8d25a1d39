// Decides which cells each design is offered, and in what order.
import ./designs { Design }
import ./matching
import ./plans { Order, Plan }
import ./readings { Reading }
import ./similar { Tolerance }
import ./stock { Cell }

// Unusual cells have the fewest partners, so they go first, while those partners are still free.
// What's left at the end is then the middle of the stock, which is the easiest to match later.
fn unusual_first(available: [Reading], design: Design) -> List<Reading> {
  if available.is_empty() { return [] }
  tolerance = Tolerance.of(design)
  median_capacity = available.map(cell => cell.capacity).sorted()[available.size / 2]
  median_resistance = available.map(cell => cell.resistance).sorted()[available.size / 2]
  available.sorted_by(cell => {
    x = F64(cell.capacity - median_capacity) / F64(tolerance.capacity + 1)
    y = F64(cell.resistance - median_resistance) / F64(tolerance.resistance + 1)
    -(x * x + y * y)
  })
}

// The orders in which a design may be offered its cells, with the preferred one first.
type Sequence = oldest | unusual | weakest | strongest

fn queue_of(
  sequence: Sequence,
  available: [Reading],
  design: Design,
  cells: [Cell],
) -> List<Reading> {
  match sequence {
    :oldest => unusual_first(available, design).sorted_by(cell => cells[cell.index].age_rank)
    :unusual => unusual_first(available, design)
    :weakest => available.sorted_by(cell => cell.capacity)
    :strongest => available.sorted_by(cell => -cell.capacity)
  }
}

// Going by age can strand cells that newer ones would have matched. So if it leaves the order
// short, other sequences are tried, and one is kept only if it makes more packs.
fn fill_order(design: Design, available: [Reading], cells: [Cell]) -> Order {
  most_possible = min(design.quantity, available.size / design.cell_count())
  var best = Order { design, packs: [] }
  for sequence in Sequence.all {
    if best.packs.size == most_possible { break }
    packs = matching.make_packs(design, queue_of(sequence, available, design, cells))
    if packs.size > best.packs.size { best.packs = packs }
  }

  best
}

// The designs are served in the order that they're listed.
pub fn make_plan(cells: [Cell], wanted: [Design]) -> Plan {
  var orders = List<Order>()
  for design in wanted {
    available = readings.accepted_by(design, plans.unused_cells(cells, orders), cells)
    orders.push(fill_order(design, available, cells))
  }

  plans.approve(cells, orders) else panic("the search only proposes packs that keep the rules")
}
