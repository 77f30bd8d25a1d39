import random
import ./designs { Design }
import ./matching
import ./plans { CellIndex, Pack }
import ./samples { cell, design }
import ./stock

fn plan_for(cells: [Cell], wanted: [Design]) -> Plan { make_plan(cells, plans.orders_for(wanted)) }

// Returns the positions of the cells that each design gets.
fn chosen(cells: [Cell], wanted: [Design]) -> List<List<CellIndex>> {
  plan_for(cells, wanted).orders.map(order => plans.used_cells([order]).sorted())
}

test "older cells go first, though newer ones match better" {
  cells = [cell(2500, age_rank: 1), cell(2500, age_rank: 1), cell(2510), cell(2518)]
  expect chosen(cells, [design(2, 1)]) == [[2, 3]]
}

test "newer cells make up the number" {
  cells = [cell(2500, age_rank: 2), cell(2500, age_rank: 1), cell(2500)]
  expect chosen(cells, [design(2, 1)]) == [[1, 2]]
}

test "pairing the closest cells would strand the two at the ends" {
  cells = [cell(2510), cell(2511), cell(2500), cell(2521)]
  expect chosen(cells, [design(2, 1, quantity: 2)]) == [[0, 1, 2, 3]]
}

test "a quarantined cell isn't used to fill an order" {
  expect chosen([cell(2500), Cell { ..cell(2500), is_quarantined: true }], [design(2, 1)]) == [[]]
}

test "the design that's listed first gets scarce cells" {
  expect chosen(List.filled(3, cell(2500)), [design(2, 1), design(3, 1), design(1, 1)])
    == [[0, 1], [], [2]]
}

test "no cells, or no designs" {
  expect chosen([], [design(1, 1)]) == [[]]
  expect chosen([cell(2500)], []) == []
}

test "age gives way when going by it would leave the order short" {
  cells = [cell(2510), cell(2511), cell(2500, age_rank: 1), cell(2521, age_rank: 1)]
  expect chosen(cells, [design(2, 1)]) == [[0, 1]]
  expect chosen(cells, [design(2, 1, quantity: 2)]) == [[0, 1, 2, 3]]
}

test "a whole pack of older cells isn't left over in favor of a newer one" {
  // Going by age strands the newer cell at each end of these, so the order is filled another way.
  awkward = [2100, 2900].flat_map(low => [
    cell(low, age_rank: 1),
    cell(low + 10),
    cell(low + 11),
    cell(low + 21, age_rank: 1),
  ])
  cells = awkward + List.filled(2, cell(2300, age_rank: 1)) + List.filled(2, cell(2500))
  expect chosen(cells, [design(2, 1, quantity: 5)]) == [[0, 1, 2, 3, 4, 5, 6, 7, 10, 11]]
}

test "older cells are also offered to a pack that was made of replaced ones" {
  capacities = [2560, 2550, 2525, 2505, 2550, 2575, 2560, 2550, 2535, 2520, 2505, 2570, 2560]
  resistances = [25, 26, 20, 22, 23, 21, 24, 21, 20, 23, 24, 20, 22]
  age_ranks = [2, 0, 2, 0, 2, 0, 1, 2, 2, 2, 0, 0, 2]
  cells = List.filled_by(13, at => cell(capacities[at], resistances[at], age_ranks[at]))
  wanted = [design(2, 2, quantity: 9)]
  available = offers.cells_left_for(wanted[0], [], cells)
  expect offers.packs_of(wanted[0], 9, available, offers.Sequence.all, cells).size == 2
  expect plans.unused_cells(cells, plan_for(cells, wanted).orders).map(at => age_ranks[at]) == [2]
}

type Offset = Int where 0 <= it <= 60
type AgeRank = Int where 0 <= it <= 2
type Series = Int where 1 <= it <= 4

// With one cell to a group and equal resistances, taking runs of sorted cells is known to be best.
test "makes as many single-string packs as is possible" (
  stock_list: List<(Offset, AgeRank)>,
  series: Series,
) {
  offsets = stock_list.map(each => each.0).sorted()
  var most = 0, at = 0
  while at + series <= offsets.size {
    if offsets[at + series - 1] - offsets[at] <= 10 {
      most += 1
      at += series
    } else {
      at += 1
    }
  }

  cells = stock_list.map(((offset, age_rank)) => cell(2500 + offset, 20, age_rank))
  expect plan_for(cells, [design(series, 1, quantity: cells.size)]).orders[0].packs.size == most
}

test "an easy design leaves the best cells for a demanding one" {
  cells = [cell(2900), cell(2900), cell(2100, age_rank: 1), cell(2100, age_rank: 1)]
  demanding = Design { ..design(2, 1), min_capacity: 2800 }
  expect chosen(cells, [design(2, 1), demanding]) == [[2, 3], [0, 1]]
}

test "a loose design leaves the closest cells for a tight one" {
  cells = [cell(2500), cell(2500), cell(2600, age_rank: 1), cell(2608, age_rank: 1)]
  tight = Design { ..design(2, 1), group_spread: 1 }
  expect chosen(cells, [design(2, 1), tight]) == [[2, 3], [0, 1]]
}

test "a design in the middle doesn't lose one pack to give a later one two" {
  cells = [cell(2900), cell(2900), cell(2100, age_rank: 1), cell(2100, age_rank: 1)]
  weak_only = Design { ..design(2, 1), max_capacity: 2200 }
  strong_only = Design { ..design(1, 1, quantity: 2), min_capacity: 2800 }
  expect chosen(cells, [design(2, 1), weak_only, strong_only]) == [[0, 1], [2, 3], []]
}

test "a third design doesn't take the cells that the second would have had" {
  cells = [cell(2900), cell(2100, age_rank: 1)]
  strong_only = Design { ..design(1, 1), min_capacity: 2800 }
  weak_only = Design { ..design(1, 1, quantity: 2), max_capacity: 2200 }
  expect chosen(cells, [design(1, 1), strong_only]) == [[1], [0]]
  expect chosen(cells, [design(1, 1), strong_only, weak_only]) == [[1], [0], []]
}

test "age doesn't give way to keep cells for a design that gains nothing" {
  cells = [cell(2530, 20, 1), cell(2520, 20, 1), cell(2505), cell(2510), cell(2505, 20, 2)]
  demanding = Design { ..design(2, 1), min_capacity: 2510 }
  expect chosen(cells, [design(2, 1, quantity: 2), demanding]) == [[0, 1, 2, 3], []]
}

test "a design never loses packs to those listed after it" (
  stock_list: [(Offset, AgeRank); 24],
  shapes: [(Series, Series, Series); 3],
) {
  cells = stock_list.map(((offset, age_rank)) => cell(2500 + offset, 20, age_rank))
  wanted = shapes.map(((series, parallel, quantity)) => design(series, parallel, quantity))
  alone = plan_for(cells, wanted[..1]).orders[0]
  expect plan_for(cells, wanted).orders[0].packs.size >= alone.packs.size
}

test "what remains of one batch doesn't strand the next" {
  // Either batch can be used up alone, but the cells of one's remainder unbalance the other's
  // packs.
  cells = List.filled(82, cell(2500)) + List.filled(139, cell(2520, age_rank: 1))
  wanted = Design { ..design(7, 2, quantity: 14), group_spread: 5 }
  expect plan_for(cells, [wanted]).orders[0].packs.size == 14
}

// Returns up to 60 cells, and four designs that each accept only some of them.
fn contest(seed: Int) -> (List<Cell>, List<Design>) {
  var rng = random.new(seed)
  cells = List.filled_by(
    rng.between(10, 60),
    _ => cell(rng.between(2500, 2600), rng.between(20, 25), rng.below(3)),
  )
  wanted = List.filled_by(4, _ => Design {
    ..design(rng.between(1, 3), rng.between(1, 3), quantity: rng.below(8)),
    min_capacity: stock.Mah(rng.between(2460, 2550)),
    max_capacity: stock.Mah(rng.between(2550, 2640)),
    group_spread: stock.Mah(rng.below(20)),
  })

  (cells, wanted)
}

// The same, but the last three designs have one layout, so that one's pack may serve another.
fn close_contest(seed: Int) -> (List<Cell>, List<Design>) {
  (cells, drawn) = contest(seed)
  alike =
    drawn[1..].map(each => Design { ..each, series: drawn[1].series, parallel: drawn[1].parallel })
  (cells, [drawn[0]] + alike)
}

fn contests(count: Size) -> List<(List<Cell>, List<Design>)> {
  List.filled_by(count, seed => contest(seed)) + List.filled_by(count, seed => close_contest(seed))
}

test "no pack goes to a later design while an earlier one that it would serve is short" {
  for seed in 0..3000 {
    (cells, wanted) = close_contest(seed)
    orders = plan_for(cells, wanted).orders
    for at, order in orders {
      later = orders[at + 1..].flat_map(each => each.packs)
      expect order.shortfall() == 0 or not later.any(pack => pack.meets(order.design, cells))
    }
  }
}

// Returns how many packs the second of two designs gets, as its order grows from 0.
fn packs_by_quantity(seed: Int) -> List<Int> {
  (cells, wanted) = contest(seed)
  List.filled_by(12, quantity => {
    plan_for(cells, [wanted[0], Design { ..wanted[1], quantity }]).orders[1].packs.size
  })
}

test "ordering more of the last design never gets fewer" {
  for seed in 0..1500 { expect packs_by_quantity(seed).is_sorted() }
}

test "room for a few packs may let in more than room for them all does" {
  expect packs_by_quantity(each(15392, 29556, 36260)).is_sorted()
}

test "adding a design to the end of the list costs no other design a pack" {
  for (cells, wanted) in contests(500) {
    for count in 1..wanted.size {
      before = plan_for(cells, wanted[..count]).orders
      after = plan_for(cells, wanted[..count + 1]).orders
      for at, order in before { expect after[at].packs.size >= order.packs.size }
    }
  }
}

test "sharing the stock leaves no cell to rotate, and no single string to make" {
  for (cells, wanted) in contests(3000) {
    var orders = share_stock(cells, plans.orders_for(wanted))
    expect not rotation.use_older_cells(edit orders, cells)
    for order in orders.filter(each => each.design.parallel == 1 and each.shortfall() > 0) {
      left = offers.cells_left_for(order.design, orders, cells)
      expect matching.make_packs(order.design, order.design.quantity, left).is_empty()
    }
  }
}

test "a recorded cell goes to no other pack, and doesn't give way to an older cell" {
  cells = [cell(2500, age_rank: 1), cell(2500, age_rank: 2), cell(2400)]
  recorded: List<plans.Recorded> = [
    plans.Recorded { number: 7, state: :intact(Pack { groups: [[0]] }) },
  ]
  first = Order { design: Design { ..design(1, 1, quantity: 2), min_capacity: 2500 } }
  second = Order { design: design(1, 1), recorded }
  expect make_plan(cells, [first, second]).orders
    == [Order { ..first, packs: [Pack { groups: [[1]] }] }, second]
}

test "new packs are those that the free cells would make with no record" {
  for seed in 0..500 {
    (free, wanted) = contest(seed)
    var cells = copy free, orders = plans.orders_for(wanted)
    for edit order in orders {
      members = List.filled_by(order.design.cell_count(), at => CellIndex(cells.size + at))
      cells.append(members.map(index => free[index % free.size]))
      pack = Pack { groups: members.chunks(order.design.parallel).map(group => copy group) }
      state: plans.State = if pack.meets(order.design, cells) { :intact(pack) } else { :held(pack) }
      order.recorded.push(plans.Recorded { number: 1, state })
      order.design.quantity += 1
    }

    expect make_plan(cells, orders).orders.map(order => order.packs)
      == plan_for(free, wanted).orders.map(order => order.packs)
  }
}
