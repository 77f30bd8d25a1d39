// Finds a spare for one place in a pack whose other cells stay as they are.
part proofs/openings

import ../designs { Design }
import ../plans { CellIndex, Pack, Place }
import ../readings { Reading }
import ../stock { Cell }
import ./ranges { Range, range_of, spread_with }

// What a cell has to match, to take one place in a pack.
pub data Opening {
  capacities: Range?,  // of the pack's other cells
  resistances: Range?,
  totals: Range?,  // of the other groups
  rest_of_group: Int,
}

pub fn opening_at(place: Place, pack: Pack, cells: [Cell]) -> Opening {
  claim is_opening_at(result, place, pack, cells)

  leaving = pack.cell_at(place)
  others = pack.groups.flatten().filter(index => index != leaving)
  var totals = pack.groups.map(group => plans.group_total(group, cells).units)
  own_total = totals.remove(place.group)
  Opening {
    capacities: range_of(others.map(index => cells[index].capacity.units)),
    resistances: range_of(others.map(index => cells[index].resistance.units)),
    totals: range_of(totals),
    rest_of_group: own_total - cells[leaving].capacity.units,
  }
}

fn Opening.group_spread_with(self, spare: Reading) -> Int {
  spread_with(@totals, @rest_of_group + spare.capacity)
}

pub fn Opening.admits(self, spare: Reading, design: Design) -> Bool {
  @group_spread_with(spare) <= design.group_spread.units
    and spread_with(@capacities, spare.capacity) <= design.capacity_spread.units
    and spread_with(@resistances, spare.resistance) <= design.resistance_spread.units
}

// The spares are in order of age, and then of tray and slot, so a tie goes to the first.
pub fn best_for(opening: Opening, design: Design, spares: [Reading], cells: [Cell]) -> CellIndex? {
  oldest = try spares.first_where(spare => opening.admits(spare, design))
  fitting = older_than(cells[oldest.index].age_rank + 1, spares, cells)
    .filter(spare => opening.admits(spare, design))
  best = fitting.min_by(spare => opening.group_spread_with(spare)) else panic("the oldest fits")
  best.index
}

pub fn older_than(age_rank: Int, spares: [Reading], cells: [Cell]) -> [Reading] {
  from spares
  claim if are_spares(spares, cells) {
    every spare in spares { age_of(spare.index, cells) >= age_rank or result.has(spare) }
  }

  spares[..spares.partition_point(spare => cells[spare.index].age_rank < age_rank)]
}
