import ./samples

// Returns the report on cells that are named c0, c1 and so on.
fn report_on(cells: [Cell], orders: List<Order>) -> Text {
  named = List.filled_by(cells.size, at => Cell { ..cells[at], id: "c{at}", slot: "{at + 1}" })
  text_of(plans.approve(named, orders) else panic("the test's packs keep the rules"))
}

test "a long group goes on over several lines, and its total is exact" {
  cells = List.filled(10, Cell { ..samples.cell(2500), capacity: 2500.011 })
  pack = Pack { groups: [List.filled_by(10, at => at)] }
  expect report_on(cells, [Order { design: samples.design(1, 10), packs: [pack] }]).contains("""
    Group  Total mAh  Cells
        1   25000.11  c0     c1  c2  c3  c4  c5  c6  c7
                      c8     c9
    """)
}

test "an empty section says so" {
  expect report_on([], []).starts_with("ORDERS\nNone.\n\nBATCHES, OLDEST FIRST\nNone.\n\n")
}
