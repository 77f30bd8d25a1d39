// Decides which cells a design is offered, and in what sequence.
import ./designs { Design }
import ./matching
import ./plans { CellIndex, Order, Pack }
import ./readings { Reading }
import ./similar { Tolerance }
import ./stock { Cell }

// Unusual cells have the fewest partners, so they go first, while those partners are still free.
// What's left at the end is then the middle of the stock, which is the easiest to match later.
fn unusual_first(available: [Reading], design: Design) -> List<Reading> {
  if available.is_empty() { return [] }
  tolerance = Tolerance.of(design)
  median_capacity = available.map(cell => cell.capacity).sorted()[available.size / 2]
  median_resistance = available.map(cell => cell.resistance).sorted()[available.size / 2]
  available.sorted_by(cell => {
    x = F64(cell.capacity - median_capacity) / F64(tolerance.capacity + 1)
    y = F64(cell.resistance - median_resistance) / F64(tolerance.resistance + 1)
    -(x * x + y * y)
  })
}

// The sequences in which a design may be offered its cells, with the preferred one first.
pub type Sequence = oldest | unusual | weakest | strongest

fn queue_of(
  sequence: Sequence,
  available: [Reading],
  design: Design,
  cells: [Cell],
) -> List<Reading> {
  match sequence {
    :oldest => unusual_first(available, design).sorted_by(cell => cells[cell.index].age_rank)
    :unusual => unusual_first(available, design)
    :weakest => available.sorted_by(cell => cell.capacity)
    :strongest => available.sorted_by(cell => -cell.capacity)
  }
}

pub fn cells_left_for(design: Design, orders: [Order], cells: [Cell]) -> List<Reading> {
  readings.accepted_by(design, plans.unused_cells(cells, orders), cells)
}

pub fn is_never_last_resort(_index: CellIndex) -> Bool { false }

// Returns up to `count` packs of the available cells. Going by age can strand cells that newer ones
// would have matched. So while there are too few packs, the next sequence is tried, and it's kept
// only if it makes more. In each, the cells that are a last resort go to the back of the queue.
pub fn packs_of(
  design: Design,
  count: Int,
  available: [Reading],
  sequences: [Sequence],
  cells: [Cell],
  is_last_resort: fn(CellIndex) -> Bool = is_never_last_resort,
) -> List<Pack> {
  most_possible = min(count, available.size / design.cell_count())
  var best = List<Pack>()
  for sequence in sequences {
    if best.size == most_possible { break }
    var queue = queue_of(sequence, available, design, cells)
    queue.sort_by_int(cell => Int(is_last_resort(cell.index)))
    packs = matching.make_packs(design, count, queue)
    if packs.size > best.size { best = packs }
  }

  best
}

// Adds what it can of the packs that one order lacks, from the unused cells.
pub fn add_packs(
  edit orders: List<Order>,
  at: Size,
  sequences: [Sequence],
  cells: [Cell],
  is_last_resort: fn(CellIndex) -> Bool = is_never_last_resort,
) {
  claim plans.are_same_orders(orders, old orders)

  count = orders[at].wanted_count()
  if count == 0 { return }
  design = orders[at].design
  available = cells_left_for(design, orders, cells)
  packs = packs_of(design, count, available, sequences, cells, is_last_resort)
  orders[at].packs.append(packs)
}

// Does that for each order from `first` to `last`, but only tries the oldest cells first.
pub fn add_packs_by_age(edit orders: List<Order>, cells: [Cell], first: Size, last: Size) {
  claim plans.are_same_orders(orders, old orders)

  for at in first..=last { add_packs(edit orders, at, [:oldest], cells) }
}
