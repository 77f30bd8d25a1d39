// The rules that every issued pack has to meet. The search only proposes packs. `approve` decides,
// and is the only way to make the Plan that's printed.
import ./designs { Design }
import ./labels { Label }
import ./stock { Cell }

// A cell's position in the list of all cells.
pub type CellIndex = Size

// The groups are in series, and each group's cells are in parallel.
pub data Pack { groups: List<List<CellIndex>> }

// The positions of a group in its pack, and of a cell in that group.
pub data Place { group: Size, at: Size }

pub fn Pack.cell_at(self, place: Place) -> CellIndex { @groups[place.group][place.at] }

pub spec fn has_place(pack: Pack, place: Place) -> Bool {
  place.group < pack.groups.size and place.at < pack.groups[place.group].size
}

pub spec fn has_failed_at(pack: Pack, place: Place, cells: [Cell]) -> Bool {
  if not has_place(pack, place) { return false }
  index = pack.groups[place.group][place.at]
  index < cells.size and cells[index].is_quarantined
}

// Returns the places of the quarantined cells, in order.
pub fn Pack.failed_places(self, cells: [Cell]) -> List<Place> {
  claim every place: Place { result.has(place) == has_failed_at(self, place, cells) }
  claim result.all_distinct(place => place)

  var places = List<Place>()
  for group, members in @groups {
    for at, index in members {
      invariant every place: Place {
        places.has(place)
          == ((place.group < group or (place.group == group and place.at < at))
            and has_failed_at(self, place, cells))
      }

      if cells[index].is_quarantined { places.push(Place { group, at }) }
    }
  }

  places
}

pub type Number = Int where it >= 1, "must be 1 or more"

pub fn pack_name(design: Design, number: Number) -> Text { "{design.name}-{number}" }

// A pack that an earlier run issued.
pub data Recorded { number: Number, state: State }

pub type State =
  | shipped(List<List<Label>>)  // Its cells are no longer listed, so only their ids are known.
  | intact(Pack)
  | held(Pack)  // It has a failed cell, or is outside its limits or spreads.
  | repaired(was: Pack, now: Pack)
  | dismantled  // Only its number is left, so that no later pack gets its name.

pub fn Recorded.counts_toward_quantity(self) -> Bool { @state is not :dismantled }

// Returns none if the pack has shipped or been dismantled.
pub fn Recorded.pack(self) -> read Pack? {
  match @state {
    :shipped(_) | :dismantled => none
    :intact(pack) | :held(pack) | :repaired(_, pack) => pack
  }
}

pub data Replacement { group: Size, leaving: CellIndex, arriving: CellIndex }

// Returns what this run changed in the pack, by group and place.
pub fn Recorded.replacements(self, cells: [Cell]) -> List<Replacement> {
  claim @state is :repaired(_, _) or result.is_empty()
  claim if @state is :repaired(before, after) {
    every change: Replacement {
      result.has(change) == any place: Place {
        has_failed_at(before, place, cells)
          and has_place(after, place)
          and change.group == place.group
          and change.leaving == before.groups[place.group][place.at]
          and change.arriving == after.groups[place.group][place.at]
      }
    }
  }

  :repaired(was, now) = @state else return []
  was.failed_places(cells).map(place => Replacement {
    group: place.group,
    leaving: was.cell_at(place),
    arriving: now.cell_at(place),
  })
}

// A design, with its recorded packs in order of number, and the new `packs` that this run makes.
pub data Order { design: Design, recorded: List<Recorded> = [], packs: List<Pack> = [] }

pub fn orders_for(wanted: [Design]) -> List<Order> { wanted.map(design => Order { design }) }

pub fn new_pack_counts(orders: [Order]) -> List<Int> { orders.map(order => order.packs.size) }

// How many packs count toward the quantity.
pub spec fn pack_count(order: Order) -> Int {
  order.recorded.count(each => each.state is not :dismantled) + order.packs.size
}

// How many more new packs may be made. None is made in place of one that's on hold.
pub fn Order.wanted_count(self) -> Int {
  @design.quantity - @recorded.count(each => each.counts_toward_quantity()) - @packs.size
}

pub fn Order.issued_count(self) -> Int {
  @recorded.count(each => each.state is not :held(_) | :dismantled) + @packs.size
}

pub fn Order.shortfall(self) -> Int { @design.quantity - @issued_count() }

pub fn Order.highest_recorded(self) -> Int { @recorded.last()?.number else 0 }

pub fn Order.number_of_new(self, at: Size) -> Number { @highest_recorded() + at + 1 }

pub type Plan { pub readonly cells: List<Cell>, pub readonly orders: List<Order> }
  claim no_cell_is_used_twice(@orders)
  claim every order in @orders { follows_design(order, @cells) }

// With the recorded numbers rising, this means that no two packs of a design share a number.
pub proof fn new_numbers_are_unused(plan: Plan, order: Order, at: Size) {
  require plan.orders.has(order)
  claim every each in order.recorded { each.number < order.number_of_new(at) }
  claim every earlier in 0..at { order.number_of_new(earlier) < order.number_of_new(at) }
}

// There's one order for each design, in the same sequence.
pub spec fn are_for(orders: [Order], wanted: [Design]) -> Bool {
  orders.size == wanted.size and every at, order in orders { order.design == wanted[at] }
}

pub spec fn has_no_repairs(order: Order) -> Bool {
  every each in order.recorded { each.state is not :repaired(_, _) }
}

// The orders are as a run starts with them.
pub spec fn are_untouched(orders: [Order]) -> Bool {
  every order in orders { order.packs.is_empty() and has_no_repairs(order) }
}

// The orders differ at most in their new packs.
pub spec fn are_same_orders(orders: [Order], before: [Order]) -> Bool {
  orders.size == before.size and every at, order in orders {
    order.design == before[at].design and order.recorded == before[at].recorded
  }
}

// Each recorded pack is still there under its number, either as it was or repaired.
pub spec fn follow_from(orders: [Order], before: [Order]) -> Bool {
  orders.size == before.size and every at, order in orders { follows_from(order, before[at]) }
}

pub spec fn follows_from(order: Order, before: Order) -> Bool {
  order.design == before.design
    and order.recorded.size == before.recorded.size
    and every at, each in order.recorded { is_same_or_repaired(each, before.recorded[at]) }
}

pub spec fn is_same_or_repaired(recorded: Recorded, before: Recorded) -> Bool {
  recorded == before
    or (recorded.number == before.number
      and recorded.state is :repaired(was, _)
      and before.state is :held(pack)
      and was == pack)
}

pub spec fn cells_in_pack(pack: Pack) -> [CellIndex] { pack.groups.flat_map(group => group) }

pub spec fn cells_in_recorded(recorded: Recorded) -> [CellIndex] {
  match recorded.state {
    :shipped(_) | :dismantled => []
    :intact(pack) | :held(pack) | :repaired(_, pack) => cells_in_pack(pack)
  }
}

pub spec fn cells_in_order(order: Order) -> [CellIndex] {
  order.recorded.flat_map(each => cells_in_recorded(each))
    + order.packs.flat_map(pack => cells_in_pack(pack))
}

pub spec fn cells_in_orders(orders: [Order]) -> [CellIndex] {
  orders.flat_map(order => cells_in_order(order))
}

pub spec fn no_cell_is_used_twice(orders: [Order]) -> Bool {
  cells_in_orders(orders).all_distinct(index => index)
}

spec fn follows_design(order: Order, cells: [Cell]) -> Bool {
  pack_count(order) <= order.design.quantity
    and every at in 1..order.recorded.size {
      order.recorded[at - 1].number < order.recorded[at].number
    }
    and every each in order.recorded { is_right_state(each.state, order.design, cells) }
    and every pack in order.packs { is_sound(pack, order.design, cells) }
}

spec fn is_right_state(state: State, design: Design, cells: [Cell]) -> Bool {
  match state {
    :shipped(_) | :dismantled => true
    :intact(pack) => is_sound(pack, design, cells)
    :held(pack) => not is_sound(pack, design, cells)
    :repaired(was, now) => is_sound(now, design, cells) and good_cells_stay_put(was, now, cells)
  }
}

pub spec fn good_cells_stay_put(was: Pack, now: Pack, cells: [Cell]) -> Bool {
  was.groups.size == now.groups.size and every group_at, group in was.groups {
    group.size == now.groups[group_at].size and every at, index in group {
      now.groups[group_at][at] == index or (index < cells.size and cells[index].is_quarantined)
    }
  }
}

pub spec fn is_sound(pack: Pack, design: Design, cells: [Cell]) -> Bool {
  has_designed_shape(pack, design)
    and has_only_good_cells(pack, design, cells)
    and has_similar_cells(pack, design, cells)
    and has_level_groups(pack, design, cells)
}

spec fn has_designed_shape(pack: Pack, design: Design) -> Bool {
  pack.groups.size == design.series and every group in pack.groups { group.size == design.parallel }
}

spec fn has_only_good_cells(pack: Pack, design: Design, cells: [Cell]) -> Bool {
  every group in pack.groups {
    every index in group {
      index < cells.size
        and not cells[index].is_quarantined
        and design.min_capacity <= cells[index].capacity <= design.max_capacity
        and cells[index].resistance <= design.max_resistance
    }
  }
}

spec fn has_similar_cells(pack: Pack, design: Design, cells: [Cell]) -> Bool {
  members = cells_in_pack(pack)
  every a in members {
    every b in members {
      a < cells.size
        and b < cells.size
        and cells[a].capacity.units - cells[b].capacity.units <= design.capacity_spread.units
        and cells[a].resistance.units - cells[b].resistance.units <= design.resistance_spread.units
    }
  }
}

spec fn has_level_groups(pack: Pack, design: Design, cells: [Cell]) -> Bool {
  every a in pack.groups {
    every b in pack.groups {
      total_of(a, cells) - total_of(b, cells) <= design.group_spread.units
    }
  }
}

// A spec needs a value even for a cell that doesn't exist, which `has_only_good_cells` rules out.
pub spec fn total_of(group: [CellIndex], cells: [Cell]) -> Int {
  group.sum(index => if index < cells.size { cells[index].capacity.units } else { 0 })
}

pub fn approve(take cells: List<Cell>, take orders: List<Order>) -> Plan? {
  // Exactly the proposals that keep the rules are approved, and they're approved unchanged.
  claim (result is not none)
    == (no_cell_is_used_twice(old orders)
      and every order in old orders { follows_design(order, old cells) })
  claim if result is some(plan) { plan.cells == old cells and plan.orders == old orders }

  if has_repeats(used_cells(orders)) { return none }
  if not orders.all(order => order.meets_design(cells)) { return none }
  Plan { cells, orders }
}

fn Order.meets_design(self, cells: [Cell]) -> Bool {
  claim result == follows_design(self, cells)

  if @wanted_count() < 0 { return false }
  for at in 1..@recorded.size {
    if @recorded[at - 1].number >= @recorded[at].number { return false }
  }

  @recorded.all(each => each.state.agrees_with(@design, cells))
    and @packs.all(pack => pack.meets(@design, cells))
}

fn State.agrees_with(self, design: Design, cells: [Cell]) -> Bool {
  claim result == is_right_state(self, design, cells)

  match self {
    :shipped(_) | :dismantled => true
    :intact(pack) => pack.meets(design, cells)
    :held(pack) => not pack.meets(design, cells)
    :repaired(was, now) => now.meets(design, cells) and now.has_good_cells_of(was, cells)
  }
}

fn Pack.has_good_cells_of(self, was: Pack, cells: [Cell]) -> Bool {
  claim result == good_cells_stay_put(was, self, cells)

  if @groups.size != was.groups.size { return false }
  for group_at, group in was.groups {
    if @groups[group_at].size != group.size { return false }
    for at, index in group {
      has_failed = index < cells.size and cells[index].is_quarantined
      if @groups[group_at][at] != index and not has_failed { return false }
    }
  }

  true
}

pub fn used_cells(orders: [Order]) -> List<CellIndex> {
  claim result == cells_in_orders(orders)

  orders.flat_map(
    order => order.recorded.flat_map(each => each.listed_cells())
      + order.packs.flat_map(pack => pack.groups.flatten())
  )
}

fn Recorded.listed_cells(self) -> List<CellIndex> {
  claim result == cells_in_recorded(self)

  pack = @pack() else return []
  pack.groups.flatten()
}

pub fn unused_cells(cells: [Cell], orders: [Order]) -> List<CellIndex> {
  claim every index: CellIndex {
    result.has(index) == (index < cells.size and not cells_in_orders(orders).has(index))
  }

  claim result.all_distinct(index => index)

  used = Set.of(used_cells(orders))
  var unused = List<CellIndex>()
  for index in 0..cells.size {
    if not used.has(index) { unused.push(index) }
  }

  unused
}

fn has_repeats(indexes: [CellIndex]) -> Bool {
  claim result == not indexes.all_distinct(index => index)

  var seen = Set<CellIndex>()
  for at, index in indexes {
    invariant every other: CellIndex { seen.has(other) == indexes[..at].has(other) }

    if seen.has(index) { return true }
    seen.add(index)
  }

  false
}

pub fn Pack.meets(self, design: Design, cells: [Cell]) -> Bool {
  claim result == is_sound(self, design, cells)

  if @groups.size != design.series { return false }
  for group in @groups {
    if group.size != design.parallel { return false }
    if not group.all(index => index < cells.size and design.accepts(cells[index])) { return false }
  }

  members = @groups.flatten()
  is_within(members.map(index => cells[index].capacity.units), design.capacity_spread.units)
    and is_within(
      members.map(index => cells[index].resistance.units),
      design.resistance_spread.units,
    )
    and is_within(@groups.map(group => group_total(group, cells).units), design.group_spread.units)
}

pub fn group_total(group: [CellIndex], cells: [Cell]) -> stock.Mah {
  claim result.units == total_of(group, cells)

  group.sum(index => cells[index].capacity)
}

pub fn is_within(values: [Int], spread: Int) -> Bool {
  claim result == every a in values {
    every b in values { a - b <= spread }
  }

  lowest = values.min() else return true
  values.all(value => value - lowest <= spread)
}
