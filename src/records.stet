// The record of the packs issued so far, which has a row for each of their cells.
import csv
import ./designs { Design }
import ./labels { Label }
import ./plans { CellIndex, Number, Order, Pack, Plan, Recorded, State }
import ./sheets { Row, mistake_on }
import ./stock { Cell }

data Entry { design: Label, pack: Number, group: Number, cell: Label }

Entry is csv.Csv { is_saved = true }

// Returns an order for each design, with its recorded packs.
pub fn read_orders(text: Str, cells: [Cell], wanted: [Design]) -> List<Order> {
  claim if succeeds {
    plans.are_for(result, wanted) and plans.are_untouched(result)
  }

  rows = sheets.read_rows<Entry>(text, allows_other_columns: false)
  sheets.refuse_repeats(rows, entry => labels.key_of(entry.cell), entry => "cell {entry.cell}")

  design_positions = positions_of(wanted.map(design => design.name))
  var by_design = List.filled(wanted.size, List<Row<Entry>>())
  for row in rows {
    at = design_positions.get(labels.key_of(row.record.design))
      else fail mistake_on(row.line, "design {row.record.design} isn't in the list of designs")
    by_design[at].push(row)
  }

  indexes = positions_of(cells.map(cell => cell.id))
  List.filled_by(wanted.size, at => Order {
    design: wanted[at],
    recorded: packs_of(by_design[at], wanted[at], cells, indexes),
  })
}

fn positions_of(names: [Label]) -> Map<Text, Size> {
  var positions = Map<Text, Size>()
  for at, name in names { positions[labels.key_of(name)] = at }
  positions
}

// Returns one design's packs, in order of number.
fn packs_of(
  rows: [Row<Entry>],
  design: Design,
  cells: [Cell],
  indexes: Map<Text, CellIndex>,
) -> List<Recorded> {
  claim if succeeds {
    every each in result { each.state is not :repaired(_, _) }
  }

  by_number = rows.sorted_by(row => row.record.pack)
  by_pack = by_number.chunks_by(row => row.record.pack)
  if by_pack.get(design.quantity) is some(extra) {
    fail mistake_in_pack(extra[0], design, "is more than the quantity of {design.quantity} allows")
  }

  most_new = min(design.quantity - by_pack.size, cells.size / design.cell_count())
  if by_pack.last() is some(last) and last[0].record.pack.checked_add(most_new) is none {
    fail mistake_in_pack(last[0], design, "leaves too few numbers for new packs")
  }

  by_pack.map(members => Recorded {
    number: members[0].record.pack,
    state: state_of(members, design, cells, indexes),
  })
}

fn state_of(
  rows: [Row<Entry>],
  design: Design,
  cells: [Cell],
  indexes: Map<Text, CellIndex>,
) -> State {
  claim if succeeds { result is not :repaired(_, _) }

  ids = groups_of(rows, design)
  unlisted = rows.filter(row => not indexes.has(labels.key_of(row.record.cell)))
  if unlisted.size == rows.size { return :shipped(ids) }
  if unlisted.first() is some(row) {
    fail mistake_in_pack(row, design, "has some cells in the cell list, but not {row.record.cell}")
  }

  pack = Pack { groups: ids.map(group => group.map(id => indexes[labels.key_of(id)])) }
  if pack.meets(design, cells) { :intact(pack) } else { :held(pack) }
}

// Returns the ids in each group of one pack, in the order of their rows.
fn groups_of(rows: [Row<Entry>], design: Design) -> List<List<Label>> {
  var groups = List.filled(design.series, List<Label>())
  for row in rows {
    number = row.record.group
    edit group =
      groups.get(number - 1) else fail mistake_in_pack(row, design, "can't have a group {number}")
    if group.size == design.parallel {
      fail mistake_in_pack(row, design, "has too many cells in group {number}")
    }

    group.push(row.record.cell)
  }

  if groups.find_where(group => group.size < design.parallel) is some(at) {
    fail mistake_in_pack(rows[0], design, "has too few cells in group {at + 1}")
  }

  groups
}

fn mistake_in_pack(row: Row<Entry>, design: Design, problem: Str) -> sheets.Mistake {
  mistake_on(row.line, "pack {plans.pack_name(design, row.record.pack)} {problem}")
}

// Returns the record as it stands after the plan, by design, pack, group and place.
pub fn text_of(plan: Plan) -> Text {
  var writer = csv.Writer.for_programs(',', line_ending: :lf)
  writer.write_header<Entry>()
  for order in plan.orders {
    for recorded in order.recorded {
      ids = match recorded.state {
        :shipped(groups) => groups
        :intact(pack) | :held(pack) | :repaired(_, pack) => ids_in(pack, plan.cells)
      }

      write_pack(edit writer, order.design, recorded.number, ids)
    }

    for at, pack in order.packs {
      write_pack(edit writer, order.design, order.number_of_new(at), ids_in(pack, plan.cells))
    }
  }

  writer.take_text()
}

fn ids_in(pack: Pack, cells: [Cell]) -> List<List<Label>> {
  pack.groups.map(group => group.map(index => cells[index].id))
}

fn write_pack(edit writer: csv.Writer, design: Design, number: Number, ids: [List<Label>]) {
  for at, group in ids {
    for id in group { writer.write_row([design.name, "{number}", "{at + 1}", id]) }
  }
}
