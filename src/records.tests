import ./judging
import ./plans { Order, Recorded }
import ./samples

fn read_orders(text: Str, cells: [Cell], wanted: [Design]) -> List<Order> {
  judging.starting_orders(text, cells, wanted, [])
}

test "the four headings may be in any case and order, but there can't be another" {
  expect read_listings("Cell, GROUP,pack,design\n", []) == []
  expect read_listings("design,pack,group,cell,note\n", []) fails sheets.Mistake {
    message: `line 1: there can't be a column called "note"`,
  }

  expect read_listings("\ndesign,pack,group,cell,\n", []) fails sheets.Mistake {
    message: `line 2: there can't be a column called ""`,
  }

  expect read_listings(each("", "design,pack,group\n"), []) fails sheets.Mistake { .. }
}

fn saved_again(text: Str, cells: [Cell], wanted: [Design]) -> Text {
  text_of(plans.approve(cells, read_orders(text, cells, wanted)) else panic("nothing was changed"))
}

test "every pack is saved in order, with listed names as their lists spell them" {
  wanted = [Design { ..samples.design(1, 2, 3), name: "Saw" }, samples.design(2, 1)]
  rows =
    "cell,design,pack,group C5,PACK,1,2 C0,pack,1,1 Y,saw,10,1 x,saw,10,1 C2,SAW,09,1 c1,saw,9,1"
  expect saved_again(rows.replace(" ", "\n"), samples.six_cells(), wanted).lines() == [
    "design,pack,group,cell",
    "Saw,9,1,c2",
    "Saw,9,1,c1",
    "Saw,10,1,Y",
    "Saw,10,1,x",
    "pack,1,1,c0",
    "pack,1,2,c5",
  ]
}

test "a dismantled pack is saved in its turn, with no cell" {
  text = "design,pack,group,cell\npack,3,,\npack,2,1,c0\nPACK,1, , \n"
  expect saved_again(text, samples.six_cells(), [samples.design(1, 1)])
    == "design,pack,group,cell\npack,1,,\npack,2,1,c0\npack,3,,\n"
}

test "any name that's saved is read back as the same one" (drawn: Label) {
  name: Label = each(drawn, "a,b", `"a"`, "=1+1", "007", "#1", "\u{feff}a")
  cells = [Cell { ..samples.cell(2500), id: name }]
  design = Design { ..samples.design(1, 1), name }
  pack = Pack { groups: [[0]] }
  plan = plans.approve(cells, [Order { design, packs: [pack] }]) else panic("the pack is sound")
  expect read_orders(text_of(plan), cells, [design])[0].recorded
    == [Recorded { number: 1, state: :intact(pack) }]
}
