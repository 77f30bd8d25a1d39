import ./plans { Number, Pack }
import ./samples

fn order_of(name: labels.Label, packs: [(Number, State)]) -> Order {
  Order {
    design: Design { ..samples.design(1, 1, quantity: packs.size), name },
    recorded: packs.map(((number, state)) => Recorded { number, state }),
  }
}

// The second design has the name of one of the first's packs.
fn sample_orders() -> List<Order> {
  [
    order_of("e-bike", [
      (1, :intact(Pack { groups: [[0]] })),
      (2, :shipped([["x"]])),
      (3, :dismantled),
      (11, :held(Pack { groups: [[1]] })),
    ]),
    order_of("e-bike-1", [(1, :intact(Pack { groups: [[2]] }))]),
  ]
}

fn with_dismantled(order_at: Size, pack_at: Size) -> List<Order> {
  var orders = sample_orders()
  orders[order_at].recorded[pack_at].state = :dismantled
  orders
}

fn mistake_in(names: [Text]) -> Text {
  _ = dismantle(names, sample_orders()) catch e { return e.message }
  "no mistake"
}

test "only the named pack is dismantled, whether it's on hold or not" {
  expect dismantle([], sample_orders()) == sample_orders()
  expect dismantle(["e-bike-1"], sample_orders()) == with_dismantled(0, 0)
  expect dismantle(["e-bike-11"], sample_orders()) == with_dismantled(0, 3)
  expect dismantle(["e-bike-1-1"], sample_orders()) == with_dismantled(1, 0)
}

test "a design's name is compared as in the files, and naming a pack twice is naming it once" {
  for design in samples.look_alikes("E-Bike") {
    expect dismantle(["{design}-1"], sample_orders()) == with_dismantled(0, 0)
    expect dismantle(["e-bike-1", "{design}-1"], sample_orders()) == with_dismantled(0, 0)
  }
}

test "the first name that's unknown, shipped or already dismantled is refused as it was typed" {
  expect mistake_in(["e-bike-1", "E-BIKE-2"]) == "can't dismantle E-BIKE-2: it has shipped"
  expect mistake_in(["E-bike-3", "e-bike-2"]) == "can't dismantle E-bike-3: it's already dismantled"
  for name in [
    "e-bike-4", "e-bike-0", "e-bike-01", "e-bike-+1", "e-bike--1", "e-bike", "Saw-1", "-",
  ] {
    expect mistake_in([name]) == "can't dismantle {name}: it isn't in the record"
  }

  for name in ["", "1", "saw"] {
    expect mistake_in([name]) == "can't dismantle {name}: a pack is named as in drill-1"
  }
}
