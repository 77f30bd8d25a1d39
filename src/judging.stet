// Judges the record against the cells, the designs and --dismantle. Only one mistake is reported,
// so the order of the checks here is part of what the user sees.
import ./designs { Design }
import ./dismantling
import ./labels
import ./plans { CellIndex, Number, Order, Pack, Recorded, State }
import ./records { Listing }
import ./sheets { Mistake }
import ./stock { Cell }

// Returns an order for each design, with its recorded packs, of which the named ones are
// dismantled.
pub fn starting_orders(text: Str, cells: [Cell], wanted: [Design], names: [Text]) -> List<Order> {
  claim if succeeds {
    plans.are_for(result, wanted) and plans.are_untouched(result)
  }

  listings = records.read_listings(text, wanted)
  orders = dismantling.dismantle(names, recorded_orders(listings, cells, wanted))

  // Each pack that's made in a dismantled one's stead needs a new number.
  if orders.first_where(order => may_run_out_of_numbers(order, cells)) is some(order) {
    fail dismantling.refusal_for(order.design, names, "that leaves too few numbers for new packs")
  }

  // This comes last, so that an order can be cut by dismantling the packs that are too many.
  refuse_extra_packs(orders, listings)
  orders
}

// Returns an order for each design, with its recorded packs. Those may be more than its quantity.
pub fn recorded_orders(listings: [List<Listing>], cells: [Cell], wanted: [Design]) -> List<Order> {
  claim if succeeds {
    plans.are_for(result, wanted) and plans.are_untouched(result)
  }

  var indexes = Map<Text, CellIndex>()
  for index, cell in cells { indexes[labels.key_of_id(cell.id)] = index }
  List.filled_by(wanted.size, at => order_of(listings[at], wanted[at], cells, indexes))
}

fn order_of(
  listings: [Listing],
  design: Design,
  cells: [Cell],
  indexes: Map<Text, CellIndex>,
) -> Order {
  claim if succeeds {
    result.design == design and result.packs.is_empty() and plans.has_no_repairs(result)
  }

  order = Order {
    design,
    recorded: listings.map(listing => Recorded {
      number: listing.number,
      state: state_of(listing, design, cells, indexes),
    }),
  }

  if listings.last() is some(last) and may_run_out_of_numbers(order, cells) {
    problem = "leaves too few numbers for new packs"
    fail mistake_in_pack(design, last.number, last.rows[0].line, problem)
  }

  for at, listing in listings {
    refuse_wrong_shape(listing, design)
    if order.recorded[at].pack() is some(pack) {
      refuse_unlisted_cell(listing, pack, design, indexes)
    }
  }

  order
}

// Takes the rows at their word, and leaves out of a pack any cell that isn't listed. Whether they
// make a whole pack is judged afterward.
fn state_of(
  listing: Listing,
  design: Design,
  cells: [Cell],
  indexes: Map<Text, CellIndex>,
) -> State {
  claim result is not :repaired(_, _)

  if listing.rows[0].record is none { return :dismantled }
  var members = listing.rows.filter_map(row => row.record)
  members.sort_by_int(member => member.group)
  ids = members.chunks_by(member => member.group).map(group => group.map(member => member.cell))
  if not members.any(member => indexes.has(labels.key_of_id(member.cell))) { return :shipped(ids) }
  pack = Pack {
    groups: ids.map(group => group.filter_map(id => indexes.get(labels.key_of_id(id)))),
  }

  if pack.meets(design, cells) { :intact(pack) } else { :held(pack) }
}

// Whether the new packs that the cells might make could need a number that an Int can't hold.
fn may_run_out_of_numbers(order: Order, cells: [Cell]) -> Bool {
  most_new = min(order.wanted_count(), cells.size / order.design.cell_count())
  order.highest_recorded().checked_add(most_new) is none
}

// Fails unless the pack is one dismantled row, or has its design's groups and cells.
fn refuse_wrong_shape(listing: Listing, design: Design) {
  Listing { number, rows } = listing
  if rows.last_where(row => row.record is none) is some(row) {
    if rows.size == 1 { return }
    fail mistake_in_pack(design, number, row.line, "can't be dismantled and have another row")
  }

  var sizes = List.filled(design.series, 0)
  for row in rows {
    group = row.record?.group else panic("no row is a dismantled one")
    edit size = sizes.get(group - 1)
      else fail mistake_in_pack(design, number, row.line, "can't have a group {group}")
    if size == design.parallel {
      fail mistake_in_pack(design, number, row.line, "has too many cells in group {group}")
    }

    size += 1
  }

  if sizes.find_where(size => size < design.parallel) is some(at) {
    fail mistake_in_pack(design, number, rows[0].line, "has too few cells in group {at + 1}")
  }
}

// Fails at the first cell that `state_of` had to leave out of the pack.
fn refuse_unlisted_cell(
  listing: Listing,
  pack: Pack,
  design: Design,
  indexes: Map<Text, CellIndex>,
) {
  if pack.groups.sum(group => group.size) == listing.rows.size { return }
  for row in listing.rows {
    if row.record is some(member) and not indexes.has(labels.key_of_id(member.cell)) {
      problem = "has some cells in the cell list, but not {member.cell}"
      fail mistake_in_pack(design, listing.number, row.line, problem)
    }
  }
}

// Fails at the first pack that's more than its design's quantity allows.
fn refuse_extra_packs(orders: [Order], listings: [List<Listing>]) {
  claim if succeeds {
    every order in orders {
      order.recorded.count(each => each.state is not :dismantled) <= order.design.quantity
    }
  }

  for at, order in orders {
    design = order.design
    counted = order.recorded.filter(each => each.counts_toward_quantity())
    extra = counted.get(design.quantity) else continue
    listing = listings[at].first_where(each => each.number == extra.number)
      else panic("a recorded pack has rows")
    problem = "is more than the quantity of {design.quantity} allows"
    fail mistake_in_pack(design, extra.number, listing.rows[0].line, problem)
  }
}

fn mistake_in_pack(design: Design, number: Number, line: Int, problem: Str) -> Mistake {
  sheets.mistake_on(line, "pack {plans.pack_name(design, number)} {problem}")
}
