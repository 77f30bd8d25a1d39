// Reads and writes the record of the packs issued so far, which has a row for each of their cells.
// A dismantled pack has one row, with no group or cell. judging.stet decides if the packs are
// right.
import csv
import ./designs { Design }
import ./labels { Label }
import ./plans { Number, Pack, Plan }
import ./sheets { Row, mistake_on }
import ./stock { Cell }

data Entry { design: Label, pack: Number, group: Number?, cell: Label? }

Entry is csv.Csv { is_saved = true }

pub data Member { group: Number, cell: Label }

// One pack's rows, in the order of the file. A row with no member says that it was dismantled.
pub data Listing { number: Number, rows: List<Row<Member?>> }

// Returns each design's packs, in order of number. Fails if a row is incomplete, repeats a cell or
// has an unknown design.
pub fn read_listings(text: Str, wanted: [Design]) -> List<List<Listing>> {
  rows = sheets.read_rows<Entry>(text, allows_other_columns: false)
  contents = rows.map(row => Row { line: row.line, record: member_in(row) })
  ids = contents.filter_map(row => Row<Str> { line: row.line, record: try row.record?.cell })
  sheets.refuse_repeats(ids, id => labels.key_of_id(id), id => "cell {id}")

  var design_positions = Map<Text, Size>()
  for at, design in wanted { design_positions[labels.key_of(design.name)] = at }

  var by_design = List.filled(wanted.size, List<(Number, Row<Member?>)>())
  for row_at, content in take contents {
    entry = rows[row_at].record
    at = design_positions.get(labels.key_of(entry.design))
      else fail mistake_on(content.line, "design {entry.design} isn't in the list of designs")
    by_design[at].push((entry.pack, content))
  }

  for edit own in by_design { own.sort_by_int(((number, _)) => number) }
  by_design.map(own => own
    .chunks_by(((number, _)) => number)
    .map(pack => Listing { number: pack[0].0, rows: pack.map(((_, row)) => row) }))
}

fn member_in(row: Row<Entry>) -> Member? {
  Row { line, record: entry } = row
  if entry.group is none and entry.cell is none { return none }
  group = entry.group else fail mistake_on(line, "group is empty, but must be a whole number")
  cell = entry.cell else fail mistake_on(line, "cell can't be blank")
  Member { group, cell }
}

// Returns the record as it stands after the plan, by design, pack, group and place.
pub fn text_of(plan: Plan) -> Text {
  var writer = csv.Writer.for_programs(',', line_ending: :lf)
  writer.write_header<Entry>()
  for order in plan.orders {
    for recorded in order.recorded {
      ids = match recorded.state {
        :shipped(groups) => groups
        :dismantled => List<List<Label>>()
        :intact(pack) | :held(pack) | :repaired(_, pack) => ids_in(pack, plan.cells)
      }

      write_pack(edit writer, order.design, recorded.number, ids)
    }

    for at, pack in order.packs {
      write_pack(edit writer, order.design, order.number_of_new(at), ids_in(pack, plan.cells))
    }
  }

  writer.take_text()
}

fn ids_in(pack: Pack, cells: [Cell]) -> List<List<Label>> {
  pack.groups.map(group => group.map(index => cells[index].id))
}

fn write_pack(edit writer: csv.Writer, design: Design, number: Number, ids: [List<Label>]) {
  if ids.is_empty() { writer.write_row([design.name, "{number}", "", ""]) }
  for at, group in ids {
    for id in group { writer.write_row([design.name, "{number}", "{at + 1}", id]) }
  }
}
