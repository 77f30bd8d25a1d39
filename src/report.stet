// Writes a plan out for the people who pick and assemble the packs.
import unicode
import ./batches
import ./designs { Design }
import ./leftovers { Leftover, Reason }
import ./picking
import ./plans { Order, Pack, Plan, pack_name }
import ./stock { Cell }

// A group with more cells than this goes on over several lines of its map.
const cells_per_line = 8

pub fn text_of(plan: Plan, has_record: Bool = false) -> Text {
  var sections: List<Text> = [
    section("ORDERS", orders_table(plan)),
    section("BATCHES, OLDEST FIRST", batches_table(plan)),
  ]
  if has_record { sections.push(section("REPAIRS", repair_lines(plan))) }
  sections.append([
    section("ASSEMBLY MAPS", assembly_maps(plan)),
    section("PICKING ORDER", picking_table(plan)),
    section("LEFT OVER", leftovers_tables(plan)),
  ])
  sections.join("\n")
}

fn section(title: Str, body: Str) -> Text {
  "{title}\n{if body.is_empty() { "None.\n" } else { body }}"
}

// A table with no rows is empty, without even its headings.
fn table_of(headings: List<Text>, rows: List<List<Text>>, alignments: [unicode.Align]) -> Text {
  if rows.is_empty() { "" } else { unicode.format_table([headings] + rows, alignments) }
}

fn number<D: Decimal>(value: D) -> Text { value.text().without_trailing_zeros() }

fn layout(design: Design) -> Text { "{design.series}s{design.parallel}p" }

fn orders_table(plan: Plan) -> Text {
  rows = plan.orders.map(order => {
    row: List<Text> = [
      order.design.name,
      layout(order.design),
      "{order.design.quantity}",
      "{order.issued_count()}",
      "{order.shortfall()}",
    ]
    row
  })

  table_of(["Design", "Layout", "Ordered", "Issued", "Short"], rows, [
    :left,
    :left,
    :right,
    :right,
    :right,
  ])
}

fn batches_table(plan: Plan) -> Text {
  var rows = List<List<Text>>()
  for batch in batches.oldest_first(plan) {
    left_count = batch.cell_count - batch.packed_count
    rows.push([batch.name, "{batch.cell_count}", "{batch.packed_count}", "{left_count}"])
  }

  table_of(["Batch", "Cells", "Packed", "Left over"], rows, [:left, :right, :right, :right])
}

fn repair_lines(plan: Plan) -> Text {
  var lines = ""
  for order in plan.orders {
    for recorded in order.recorded {
      name = pack_name(order.design, recorded.number)
      if recorded.state is :held(_) { lines.add("{name} on hold\n") }
      for change in recorded.replacements(plan.cells) {
        leaving = plan.cells[change.leaving].id
        arriving = plan.cells[change.arriving].id
        lines.add("{name} group {change.group + 1}: {leaving} out, {arriving} in\n")
      }
    }
  }

  lines
}

fn assembly_maps(plan: Plan) -> Text {
  var maps = List<Text>()
  for order in plan.orders {
    for recorded in order.recorded {
      if recorded.state is :repaired(_, pack) {
        maps.push(map_of(pack, recorded.number, order.design, plan.cells))
      }
    }

    for at, pack in order.packs {
      maps.push(map_of(pack, order.number_of_new(at), order.design, plan.cells))
    }
  }

  maps.join("\n")
}

fn map_of(pack: Pack, pack_number: plans.Number, design: Design, cells: [Cell]) -> Text {
  "Pack {pack_name(design, pack_number)} ({layout(design)})\n"
    + spreads(pack, design, cells)
    + groups_table(pack, cells)
}

fn spreads(pack: Pack, design: Design, cells: [Cell]) -> Text {
  members = pack.groups.flatten()
  totals = pack.groups.map(group => plans.group_total(group, cells))
  capacities = members.map(index => stock.Mah.units(cells[index].capacity.units))
  resistances = members.map(index => stock.Milliohms.units(cells[index].resistance.units))
  "Group totals:     {range(totals, "mAh", design.group_spread)}\n"
    + "Cell capacities:  {range(capacities, "mAh", design.capacity_spread)}\n"
    + "Cell resistances: {range(resistances, "mOhm", design.resistance_spread)}\n"
}

fn range<D: Decimal>(values: [D], unit: Str, allowed: D) -> Text {
  low = values.min() else panic("a pack has a cell")
  high = values.max() else panic("a pack has a cell")
  "{number(low)} to {number(high)} {unit}, spread {number(high - low)} ({number(allowed)} allowed)"
}

fn groups_table(pack: Pack, cells: [Cell]) -> Text {
  var rows = List<List<Text>>()
  for at, group in pack.groups {
    var start: List<Text> = ["{at + 1}", number(plans.group_total(group, cells))]
    for line in group.chunks(cells_per_line) {
      rows.push(start + line.map(index => "{cells[index].id}"))
      start = ["", ""]
    }
  }

  table_of(["Group", "Total mAh", "Cells"], rows, [:right, :right])
}

fn picking_table(plan: Plan) -> Text {
  var rows = List<List<Text>>()
  for pick in picking.picking_order(plan) {
    cell = plan.cells[pick.index]
    pack = pack_name(plan.orders[pick.order].design, pick.pack)
    rows.push([cell.tray, cell.slot, cell.id, pack, "{pick.group + 1}"])
  }

  table_of(["Tray", "Slot", "Cell", "Pack", "Group"], rows, [:left, :left, :left, :left, :right])
}

// A count of the cells for each explanation, and then the cells themselves.
fn leftovers_tables(plan: Plan) -> Text {
  var counts = Map<Text, Int>(), rows = List<List<Text>>()
  for leftover in leftovers.leftovers_of(plan) {
    cell = plan.cells[leftover.index]
    why = explanation(leftover, plan)
    counts.increment(why)
    rows.push([
      cell.tray,
      cell.slot,
      cell.id,
      cell.batch,
      number(cell.capacity),
      number(cell.resistance),
      why,
    ])
  }

  if rows.is_empty() { return "" }

  var tally = List<List<Text>>()
  for entry in counts.entry_list().sorted_by(entry => -entry.value) {
    tally.push(["{entry.value}", entry.key])
  }

  table_of(["Cells", "Reason"], tally, [:right])
    + "\n"
    + table_of(["Tray", "Slot", "Cell", "Batch", "mAh", "mOhm", "Reason"], rows, [
      :left,
      :left,
      :left,
      :left,
      :right,
      :right,
    ])
}

// Designs are named only if they have different reasons.
fn explanation(leftover: Leftover, plan: Plan) -> Text {
  var names = Map<Text, List<Text>>()
  for at, reason in leftover.reasons {
    names.get_or_insert(wording(reason), []).push(plan.orders[at].design.name)
  }

  match names.keys() {
    [] => wording(
      if plan.cells[leftover.index].is_quarantined { :refused(:quarantined) } else { :not_needed }
    )
    [only] => only
    else => names.map((words, sharing) => "{words} ({sharing.join(", ")})").join("; ")
  }
}

table wording(reason: Reason) -> Str {
  :refused(:quarantined)     => "quarantined"
  :refused(:low_capacity)    => "capacity too low"
  :refused(:high_capacity)   => "capacity too high"
  :refused(:high_resistance) => "resistance too high"
  :not_needed                => "not needed"
  :too_few_similar           => "too few similar cells left"
  :unbalanced                => "no balanced groups found"
}
