// The record of the packs issued so far, which has a row for each of their cells. A dismantled pack
// has one row, with no group or cell.
import csv
import ./designs { Design }
import ./labels { Label }
import ./plans { CellIndex, Number, Order, Pack, Plan, Recorded, State }
import ./sheets { Row, mistake_on }
import ./stock { Cell }

data Entry { design: Label, pack: Number, group: Number?, cell: Label? }

Entry is csv.Csv { is_saved = true }

fn Entry.is_dismantled(self) -> Bool { @group is none and @cell is none }

data Member { group: Number, cell: Label }

// Returns the rows that put a cell in a group.
fn members_of(rows: [Row<Entry>]) -> List<Row<Member>> {
  var members = List<Row<Member>>()
  for row in rows {
    Row { line, record: entry } = row
    if entry.is_dismantled() { continue }
    group = entry.group else fail mistake_on(line, "group is empty, but must be a whole number")
    cell = entry.cell else fail mistake_on(line, "cell can't be blank")
    members.push(Row { line, record: Member { group, cell } })
  }

  members
}

// Returns an order for each design, with its recorded packs. Those may be more than its quantity.
pub fn read_orders(text: Str, cells: [Cell], wanted: [Design]) -> List<Order> {
  claim if succeeds {
    plans.are_for(result, wanted) and plans.are_untouched(result)
  }

  rows = sheets.read_rows<Entry>(text, allows_other_columns: false)
  sheets.refuse_repeats(
    members_of(rows),
    member => labels.key_of_id(member.cell),
    member => "cell {member.cell}",
  )

  design_positions = positions_of(wanted.map(design => labels.key_of(design.name)))
  var by_design = List.filled(wanted.size, List<Row<Entry>>())
  for row in rows {
    at = design_positions.get(labels.key_of(row.record.design))
      else fail mistake_on(row.line, "design {row.record.design} isn't in the list of designs")
    by_design[at].push(row)
  }

  indexes = positions_of(cells.map(cell => labels.key_of_id(cell.id)))
  List.filled_by(wanted.size, at => Order {
    design: wanted[at],
    recorded: packs_of(by_design[at], wanted[at], cells, indexes),
  })
}

// Fails at the first pack that's more than its design's quantity allows. The orders are those that
// were read from `text`, with any packs dismantled since.
pub fn refuse_extra_packs(orders: [Order], text: Str) {
  claim if succeeds {
    every order in orders {
      order.recorded.count(each => each.state is not :dismantled) <= order.design.quantity
    }
  }

  for order in orders {
    design = order.design
    remaining = order.recorded.filter(each => each.state is not :dismantled)
    extra = remaining.get(design.quantity) else continue
    rows = sheets.read_rows<Entry>(text)
    first = rows.first_where(
      row => row.record.pack == extra.number
        and labels.key_of(row.record.design) == labels.key_of(design.name)
    ) else panic("a recorded pack has a row")
    name = plans.pack_name(design, extra.number)
    fail mistake_in_pack(first.line, name, "is more than the quantity of {design.quantity} allows")
  }
}

fn positions_of(keys: [Text]) -> Map<Text, Size> {
  var positions = Map<Text, Size>()
  for at, key in keys { positions[key] = at }
  positions
}

// Returns one design's packs, in order of number.
fn packs_of(
  rows: [Row<Entry>],
  design: Design,
  cells: [Cell],
  indexes: Map<Text, CellIndex>,
) -> List<Recorded> {
  claim if succeeds {
    every each in result { each.state is not :repaired(_, _) }
  }

  by_number = rows.sorted_by(row => row.record.pack)
  by_pack = by_number.chunks_by(row => row.record.pack)
  wanted_count = design.quantity - by_pack.count(own => not own[0].record.is_dismantled())
  if by_pack.last() is some(last)
      and plans.may_run_out_of_numbers(last[0].record.pack, wanted_count, design, cells) {
    name = plans.pack_name(design, last[0].record.pack)
    fail mistake_in_pack(last[0].line, name, "leaves too few numbers for new packs")
  }

  by_pack.map(own => Recorded {
    number: own[0].record.pack,
    state: state_of(own, design, cells, indexes),
  })
}

fn state_of(
  rows: [Row<Entry>],
  design: Design,
  cells: [Cell],
  indexes: Map<Text, CellIndex>,
) -> State {
  claim if succeeds { result is not :repaired(_, _) }

  name = plans.pack_name(design, rows[0].record.pack)
  if rows.last_where(row => row.record.is_dismantled()) is some(row) {
    if rows.size == 1 { return :dismantled }
    fail mistake_in_pack(row.line, name, "can't be dismantled and have another row")
  }

  members = members_of(rows)
  ids = groups_of(members, design, name)
  unlisted = members.filter(row => not indexes.has(labels.key_of_id(row.record.cell)))
  if unlisted.size == members.size { return :shipped(ids) }
  if unlisted.first() is some(row) {
    fail mistake_in_pack(
      row.line,
      name,
      "has some cells in the cell list, but not {row.record.cell}",
    )
  }

  pack = Pack { groups: ids.map(group => group.map(id => indexes[labels.key_of_id(id)])) }
  if pack.meets(design, cells) { :intact(pack) } else { :held(pack) }
}

// Returns the ids in each group of one pack, in the order of their rows.
fn groups_of(rows: [Row<Member>], design: Design, name: Str) -> List<List<Label>> {
  var groups = List.filled(design.series, List<Label>())
  for row in rows {
    number = row.record.group
    edit group = groups.get(number - 1)
      else fail mistake_in_pack(row.line, name, "can't have a group {number}")
    if group.size == design.parallel {
      fail mistake_in_pack(row.line, name, "has too many cells in group {number}")
    }

    group.push(row.record.cell)
  }

  if groups.find_where(group => group.size < design.parallel) is some(at) {
    fail mistake_in_pack(rows[0].line, name, "has too few cells in group {at + 1}")
  }

  groups
}

fn mistake_in_pack(line: Int, name: Str, problem: Str) -> sheets.Mistake {
  mistake_on(line, "pack {name} {problem}")
}

// Returns the record as it stands after the plan, by design, pack, group and place.
pub fn text_of(plan: Plan) -> Text {
  var writer = csv.Writer.for_programs(',', line_ending: :lf)
  writer.write_header<Entry>()
  for order in plan.orders {
    for recorded in order.recorded {
      ids = match recorded.state {
        :shipped(groups) => groups
        :dismantled => List<List<Label>>()
        :intact(pack) | :held(pack) | :repaired(_, pack) => ids_in(pack, plan.cells)
      }

      write_pack(edit writer, order.design, recorded.number, ids)
    }

    for at, pack in order.packs {
      write_pack(edit writer, order.design, order.number_of_new(at), ids_in(pack, plan.cells))
    }
  }

  writer.take_text()
}

fn ids_in(pack: Pack, cells: [Cell]) -> List<List<Label>> {
  pack.groups.map(group => group.map(index => cells[index].id))
}

fn write_pack(edit writer: csv.Writer, design: Design, number: Number, ids: [List<Label>]) {
  if ids.is_empty() { writer.write_row([design.name, "{number}", "", ""]) }
  for at, group in ids {
    for id in group { writer.write_row([design.name, "{number}", "{at + 1}", id]) }
  }
}
