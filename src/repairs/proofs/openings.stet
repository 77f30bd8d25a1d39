// What the spares and an Opening are known to hold, for the proofs about older spares.
part of single

pub spec fn are_spares(spares: [Reading], cells: [Cell]) -> Bool {
  every spare in spares { readings.matches_its_cell(spare, cells) }
    and every later in 0..spares.size {
      every earlier in 0..later {
        age_of(spares[earlier].index, cells) <= age_of(spares[later].index, cells)
      }
    }
}

spec fn age_of(index: CellIndex, cells: [Cell]) -> Int {
  if index < cells.size { cells[index].age_rank } else { 0 }
}

spec fn is_near(others: Range?, value: Int, spread: Int) -> Bool {
  range = others else return true
  max(range.high, value) - min(range.low, value) <= spread
}

pub spec fn is_open(opening: Opening, spare: Cell, design: Design) -> Bool {
  is_near(opening.totals, opening.rest_of_group + spare.capacity.units, design.group_spread.units)
    and is_near(opening.capacities, spare.capacity.units, design.capacity_spread.units)
    and is_near(opening.resistances, spare.resistance.units, design.resistance_spread.units)
}

pub spec fn stays(index: CellIndex, place: Place, pack: Pack) -> Bool {
  plans.has_place(pack, place)
    and plans.cells_in_pack(pack).has(index)
    and index != pack.groups[place.group][place.at]
}

spec fn is_other_capacity(value: Int, place: Place, pack: Pack, cells: [Cell]) -> Bool {
  any index in 0..cells.size {
    stays(index, place, pack) and cells[index].capacity.units == value
  }
}

spec fn is_other_resistance(value: Int, place: Place, pack: Pack, cells: [Cell]) -> Bool {
  any index in 0..cells.size {
    stays(index, place, pack) and cells[index].resistance.units == value
  }
}

spec fn is_other_total(value: Int, place: Place, pack: Pack, cells: [Cell]) -> Bool {
  any at, group in pack.groups { at != place.group and plans.total_of(group, cells) == value }
}

// Each end of each range is a value that the pack still has once the place is filled.
pub spec fn is_opening_at(opening: Opening, place: Place, pack: Pack, cells: [Cell]) -> Bool {
  if not plans.has_place(pack, place) { return false }
  leaving = pack.groups[place.group][place.at]
  if opening.capacities is some(range)
      and not (is_other_capacity(range.low, place, pack, cells)
        and is_other_capacity(range.high, place, pack, cells)) {
    return false
  }

  if opening.resistances is some(range)
      and not (is_other_resistance(range.low, place, pack, cells)
        and is_other_resistance(range.high, place, pack, cells)) {
    return false
  }

  if opening.totals is some(range)
      and not (is_other_total(range.low, place, pack, cells)
        and is_other_total(range.high, place, pack, cells)) {
    return false
  }

  leaving < cells.size
    and opening.rest_of_group
      == plans.total_of(pack.groups[place.group], cells) - cells[leaving].capacity.units
}
