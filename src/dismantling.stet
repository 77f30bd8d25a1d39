// Takes apart the recorded packs that the user names, so that their cells are free again.
import ./labels
import ./plans { Order, Recorded, State }
import ./sheets { Mistake }
import ./stock { Cell }

// Two spellings of a pack's name have the same key.
data NameKey { design: Text, number: Text }

fn key_of_pack(recorded: Recorded, order: Order) -> NameKey {
  NameKey { design: labels.key_of(order.design.name), number: "{recorded.number}" }
}

// A design's name may have hyphens of its own.
fn key_of_name(name: Str) -> NameKey? {
  (design, number) = name.cut_last('-')
  NameKey { design: labels.key_of(design), number: try number }
}

fn keys_where(orders: [Order], has_state: fn(State) -> Bool) -> Set<NameKey> {
  var keys = Set<NameKey>()
  for order in orders {
    for recorded in order.recorded {
      if has_state(recorded.state) { keys.add(key_of_pack(recorded, order)) }
    }
  }

  keys
}

// Fails at the first name whose pack can't be dismantled.
fn look_up(names: [Text], orders: [Order]) -> Set<NameKey> {
  known = keys_where(orders, _ => true)
  shipped = keys_where(orders, state => state is :shipped(_))
  dismantled = keys_where(orders, state => state is :dismantled)
  var named = Set<NameKey>()
  for name in names {
    key = key_of_name(name) else fail refusal(name, "a pack is named as in drill-1")
    if not known.has(key) { fail refusal(name, "it isn't in the record") }
    if shipped.has(key) { fail refusal(name, "it has shipped") }
    if dismantled.has(key) { fail refusal(name, "it's already dismantled") }
    named.add(key)
  }

  named
}

fn refusal(name: Str, why: Str) -> Mistake { Mistake { message: "can't dismantle {name}: {why}" } }

pub fn dismantle(names: [Text], orders: [Order], cells: [Cell]) -> List<Order> {
  if names.is_empty() { return orders }
  named = look_up(names, orders)
  changed = orders.map(order => Order {
    ..order,
    recorded: order.recorded.map(each => {
      if named.has(key_of_pack(each, order)) {
        Recorded { ..each, state: :dismantled }
      } else {
        each
      }
    }),
  })

  // Each pack that's made in a dismantled one's stead needs a new number.
  for order in changed {
    if plans.may_run_out_of_numbers(
      order.highest_recorded(),
      order.wanted_count(),
      order.design,
      cells,
    ) {
      own = names.filter(name => key_of_name(name)?.design == labels.key_of(order.design.name))
      fail refusal(own.join(", "), "that leaves too few numbers for new packs")
    }
  }

  changed
}
