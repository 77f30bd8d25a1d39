import ./samples

// Returns the report on cells that are named c0, c1 and so on.
fn report_on(cells: [Cell], orders: List<Order>) -> Text {
  named = List.filled_by(cells.size, at => Cell { ..cells[at], id: "c{at}", slot: "{at + 1}" })
  text_of(plans.approve(named, orders) else panic("the test's packs keep the rules"))
}

test "a long group goes on over several lines, and its total is exact" {
  cells = List.filled(10, Cell { ..samples.cell(2500), capacity: 2500.011 })
  pack = Pack { groups: [List.filled_by(10, at => at)] }
  expect report_on(cells, [Order { design: samples.design(1, 10), packs: [pack] }]).contains("""
    Group  Total mAh  Cells
        1   25000.11  c0     c1  c2  c3  c4  c5  c6  c7
                      c8     c9
    """)
}

test "an empty section says so" {
  expect report_on([], []).starts_with("ORDERS\nNone.\n\nBATCHES, OLDEST FIRST\nNone.\n\n")
}

test "designs are named where their reasons differ" {
  orders = [
    Order { design: Design { ..samples.design(1, 1, 0), name: "a" }, packs: [] },
    Order { design: Design { ..samples.design(2, 1), name: "b" }, packs: [] },
    Order { design: Design { ..samples.design(1, 1, 0), name: "c" }, packs: [] },
  ]
  expect report_on([samples.cell(2500), samples.cell(10), samples.cell(20)], orders).contains("""
    Cells  Reason
        2  capacity too low
        1  not needed (a, c); too few similar cells left (b)
    """)
}

test "a quarantined cell is called that even when nothing is on order" {
  text = report_on([samples.cell(2500), Cell { ..samples.cell(2500), is_quarantined: true }], [])
  expect text.ends_with(
    "c0    B0     2500    20  not needed\nT1    2     c1    B0     2500    20  quarantined\n"
  )
}
