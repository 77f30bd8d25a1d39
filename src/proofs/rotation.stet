// Why the rotation misses no swap: if a spare could replace a newer cell, then that cell's seat is
// open to it, and so `cell_to_replace` finds one.
part of rotation

// The rotation is done with this spare and this pack. A pack that repeats a cell is never approved.
spec fn is_settled(spare: CellIndex, pack: Pack, design: Design, cells: [Cell]) -> Bool {
  opaque
  not plans.cells_in_pack(pack).all_distinct(index => index)
    or not could_replace_newer(spare, pack, design, cells)
}

spec fn is_order_settled(order: Order, used: [CellIndex], cells: [Cell]) -> Bool {
  every pack in order.packs {
    every spare in 0..cells.size {
      used.has(spare) or is_settled(spare, pack, order.design, cells)
    }
  }
}

spec fn are_seats_of(seats: [Seat], pack: Pack, design: Design, cells: [Cell]) -> Bool {
  is_permutation(seats.map(seat => seat.cell.index), plans.cells_in_pack(pack))
    and every seat in seats { is_seat_in(seat, pack, design, cells) }
}

spec fn is_seat_in(seat: Seat, pack: Pack, design: Design, cells: [Cell]) -> Bool {
  opaque
  any at in 0..pack.groups.size { is_seat_in_group(seat, at, pack, design, cells) }
}

// A capacity outside the seat's range would take its group too far from some other.
spec fn is_seat_in_group(seat: Seat, at: Size, pack: Pack, design: Design, cells: [Cell]) -> Bool {
  group = pack.groups.get(at) else return false
  rest = plans.total_of(group, cells) - seat.cell.capacity
  spread = design.group_spread.units
  group.has(seat.cell.index)
    and readings.matches_its_cell(seat.cell, cells)
    and seat.age_rank == cells[seat.cell.index].age_rank
    and (seat.lowest == Int.min_value() or any other_at, other in pack.groups {
      other_at != at and rest + seat.lowest <= plans.total_of(other, cells) - spread
    })
    and (seat.highest == Int.max_value() or any other_at, other in pack.groups {
      other_at != at and rest + seat.highest >= plans.total_of(other, cells) + spread
    })
}

spec fn is_like(a: Reading, b: Reading, tolerance: Tolerance) -> Bool {
  -tolerance.capacity <= a.capacity - b.capacity <= tolerance.capacity
    and -tolerance.resistance <= a.resistance - b.resistance <= tolerance.resistance
}

spec fn is_open(
  seats: [Seat],
  at: Size,
  spare: Reading,
  age_rank: Size,
  tolerance: Tolerance,
) -> Bool {
  at < seats.size
    and seats[at].age_rank > age_rank
    and seats[at].lowest <= spare.capacity <= seats[at].highest
    and every other_at, other in seats { other_at == at or is_like(other.cell, spare, tolerance) }
}

proof fn no_seat_is_missed(
  seats: [Seat],
  spare: Reading,
  pack: Pack,
  design: Design,
  cells: [Cell],
) {
  claim if are_seats_of(seats, pack, design, cells) and readings.matches_its_cell(spare, cells) {
    is_settled(spare.index, pack, design, cells) or has_open_seat(seats, spare, design, cells)
  }

  if are_seats_of(seats, pack, design, cells)
      and readings.matches_its_cell(spare, cells)
      and plans.cells_in_pack(pack).all_distinct(index => index) {
    prove every group_at, group in pack.groups {
      every at, index in group {
        if index < cells.size
            and cells[spare.index].age_rank < cells[index].age_rank
            and plans.is_sound(with_cell_at(pack, group_at, at, spare.index), design, cells) {
          has_open_seat(seats, spare, design, cells)
        }
      }
    } by {
      seat_is_open(seats, spare, pack, group_at, at, design, cells)
    }
  }
}

spec fn has_open_seat(seats: [Seat], spare: Reading, design: Design, cells: [Cell]) -> Bool {
  spare.index < cells.size and any at in 0..seats.size {
    is_open(seats, at, spare, cells[spare.index].age_rank, Tolerance.of(design))
  }
}

proof fn seat_is_open(
  seats: [Seat],
  spare: Reading,
  pack: Pack,
  group_at: Size,
  at: Size,
  design: Design,
  cells: [Cell],
) {
  require are_seats_of(seats, pack, design, cells), readings.matches_its_cell(spare, cells)
  require plans.cells_in_pack(pack).all_distinct(index => index)
  require group_at < pack.groups.size, at < pack.groups[group_at].size
  require pack.groups[group_at][at] < cells.size
  require cells[spare.index].age_rank < cells[pack.groups[group_at][at]].age_rank
  require plans.is_sound(with_cell_at(pack, group_at, at, spare.index), design, cells)
  claim has_open_seat(seats, spare, design, cells)

  leaving = pack.groups[group_at][at]
  indexes = seats.map(seat => seat.cell.index)
  prove plans.cells_in_pack(pack).has(leaving)
  if indexes.find(leaving) is some(seat_at) {
    is_in_one_group(seats[seat_at], pack, group_at, at, design, cells)
    prove every other_at, other in seats {
      if other_at != seat_at { is_like(other.cell, spare, Tolerance.of(design)) }
    } by {
      others_are_like(other, spare, pack, group_at, at, design, cells)
    }
  }
}

proof fn is_in_one_group(
  seat: Seat,
  pack: Pack,
  group_at: Size,
  at: Size,
  design: Design,
  cells: [Cell],
) {
  require plans.cells_in_pack(pack).all_distinct(index => index)
  require group_at < pack.groups.size, at < pack.groups[group_at].size
  require is_seat_in(seat, pack, design, cells), seat.cell.index == pack.groups[group_at][at]
  claim is_seat_in_group(seat, group_at, pack, design, cells)

  prove every other_at, other in pack.groups {
    if other_at != group_at { not other.has(seat.cell.index) }
  } by {
    groups_share_nothing(
      pack.groups,
      min(group_at, other_at),
      max(group_at, other_at),
      seat.cell.index,
    )
  }
}

proof fn groups_share_nothing(
  groups: [List<CellIndex>],
  first: Size,
  second: Size,
  index: CellIndex,
) {
  require first < second < groups.size
  require groups.flat_map(group => group).all_distinct(each => each)
  claim not (groups[first].has(index) and groups[second].has(index))
}

proof fn others_are_like(
  seat: Seat,
  spare: Reading,
  pack: Pack,
  group_at: Size,
  at: Size,
  design: Design,
  cells: [Cell],
) {
  require group_at < pack.groups.size, at < pack.groups[group_at].size
  require is_seat_in(seat, pack, design, cells), seat.cell.index != pack.groups[group_at][at]
  require readings.matches_its_cell(spare, cells)
  require plans.is_sound(with_cell_at(pack, group_at, at, spare.index), design, cells)
  claim is_like(seat.cell, spare, Tolerance.of(design))

  after = with_cell_at(pack, group_at, at, spare.index)
  prove plans.cells_in_pack(after).has(spare.index)
  if pack.groups.find_where(group => group.has(seat.cell.index)) is some(other_at)
      and pack.groups[other_at].find(seat.cell.index) is some(place) {
    prove plans.cells_in_pack(after).has(seat.cell.index)
  }
}

proof fn all_settled(orders: [Order], cells: [Cell]) {
  claim if plans.no_cell_is_used_twice(orders) and every order in orders {
    is_order_settled(order, plans.cells_in_orders(orders), cells)
  } {
    no_older_cell_fits_a_new_pack(orders, cells)
  }

  if plans.no_cell_is_used_twice(orders) { orders_have_no_repeats(orders) }
}

spec fn has_no_repeating_pack(order: Order) -> Bool {
  opaque
  every pack in order.packs { plans.cells_in_pack(pack).all_distinct(index => index) }
}

proof fn orders_have_no_repeats(orders: [Order]) {
  require plans.no_cell_is_used_twice(orders)
  claim every at, order in orders { has_no_repeating_pack(order) } by {
    part_has_no_repeats(orders, each => plans.cells_in_order(each), at)
    packs_have_no_repeats(order)
  }
}

proof fn packs_have_no_repeats(order: Order) {
  require plans.cells_in_order(order).all_distinct(index => index)
  claim has_no_repeating_pack(order)

  prove every at, pack in order.packs {
    plans.cells_in_pack(pack).all_distinct(index => index)
  } by {
    part_has_no_repeats(order.packs, each => plans.cells_in_pack(each), at)
  }
}

proof fn part_has_no_repeats<T: Exact>(parts: [T], cells_in: fn(T) -> List<CellIndex>, at: Size) {
  require at < parts.size, parts.flat_map(cells_in).all_distinct(index => index)
  claim cells_in(parts[at]).all_distinct(index => index)
}
