// The rule on age for repairs: an older spare takes the place of a newer replacement if it fits.
import ../designs { Design }
import ../plans { CellIndex, Order, Pack, Place, Recorded }
import ../readings { Reading }
import ../rotation
import ../stock { Cell }
import ./single { Opening, are_spares }

// No unused cell could take the place of a newer replacement.
pub spec fn no_older_cell_fits_a_repair(orders: [Order], cells: [Cell]) -> Bool {
  every order in orders {
    every recorded in order.recorded {
      every spare in 0..cells.size {
        plans.cells_in_orders(orders).has(spare)
          or not could_replace_newer(spare, recorded, order.design, cells)
      }
    }
  }
}

pub spec fn could_replace_newer(
  spare: CellIndex,
  recorded: Recorded,
  design: Design,
  cells: [Cell],
) -> Bool {
  :repaired(was, now) = recorded.state else return false
  any place: Place {
    plans.has_failed_at(was, place, cells) and could_take(spare, place, now, design, cells)
  }
}

// The spare is older than the cell in this place, and the pack would be sound with it there.
spec fn could_take(
  spare: CellIndex,
  place: Place,
  pack: Pack,
  design: Design,
  cells: [Cell],
) -> Bool {
  if not plans.has_place(pack, place) { return false }
  index = pack.groups[place.group][place.at]
  index < cells.size
    and spare < cells.size
    and cells[spare].age_rank < cells[index].age_rank
    and plans.is_sound(rotation.with_cell_at(pack, place.group, place.at, spare), design, cells)
}

pub spec fn none_could_take(
  spares: [Reading],
  place: Place,
  pack: Pack,
  design: Design,
  cells: [Cell],
) -> Bool {
  opaque
  every spare in spares {
    plans.cells_in_pack(pack).has(spare.index)
      or not could_take(spare.index, place, pack, design, cells)
  }
}

// Puts an older spare in each of these places that one fits, and returns true if any did. That
// lowers the sum of the pack's age ranks, so it can't go on forever.
pub fn use_older_spares(
  edit pack: Pack,
  places: [Place],
  design: Design,
  spares: [Reading],
  cells: [Cell],
) -> Bool {
  claim if not result and are_spares(spares, cells) {
    every place in places { none_could_take(spares, place, pack, design, cells) }
  }

  var has_changed = false
  for place in places {
    if older_spare_for(place, pack, design, spares, cells) is some(index) {
      pack.groups[place.group][place.at] = index
      has_changed = true
    }
  }

  has_changed
}

fn older_spare_for(
  place: Place,
  pack: Pack,
  design: Design,
  spares: [Reading],
  cells: [Cell],
) -> CellIndex? {
  claim if result is none and are_spares(spares, cells) {
    none_could_take(spares, place, pack, design, cells)
  }

  older = single.older_than(cells[pack.cell_at(place)].age_rank, spares, cells)
  if older.is_empty() { return none }
  opening = single.opening_at(place, pack, cells)
  prove every spare in 0..cells.size {
    if could_take(spare, place, pack, design, cells) {
      single.is_open(opening, cells[spare], design)
    }
  } by {
    no_fit_is_missed(opening, spare, place, pack, design, cells)
  }

  members = Set.of(pack.groups.flatten())
  older.first_where(spare => opening.admits(spare, design) and not members.has(spare.index))?.index
}

// If a spare could take a place, then that place's opening admits it.
proof fn no_fit_is_missed(
  opening: Opening,
  spare: CellIndex,
  place: Place,
  pack: Pack,
  design: Design,
  cells: [Cell],
) {
  require single.is_opening_at(opening, place, pack, cells),
    could_take(spare, place, pack, design, cells)
  claim single.is_open(opening, cells[spare], design)

  after = rotation.with_cell_at(pack, place.group, place.at, spare)
  prove every index in 0..cells.size {
    if single.stays(index, place, pack) { plans.cells_in_pack(after).has(index) }
  }
}
