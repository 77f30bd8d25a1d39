// Takes apart the recorded packs that the user names, so that their cells are free again.
import ./designs { Design }
import ./labels
import ./plans { Order, Recorded, State }

// Why a pack can't be dismantled. It's a mistake on the command line, and not in a file.
pub data Refusal { message: Text }

spec fn is_name_of(name: Str, recorded: Recorded, order: Order) -> Bool {
  (design, some(number)) = name.cut_last('-') else return false
  labels.key_of(design) == labels.key_of(order.design.name) and number == "{recorded.number}"
}

// The named packs are dismantled under their numbers, and everything else is as it was.
pub spec fn are_dismantled_as_named(orders: [Order], before: [Order], names: [Text]) -> Bool {
  orders.size == before.size and every order_at, order in before {
    now = orders[order_at]
    now.design == order.design
      and now.packs == order.packs
      and now.recorded.size == order.recorded.size
      and every at, each in order.recorded {
        if any name in names { is_name_of(name, each, order) } {
          now.recorded[at].number == each.number and now.recorded[at].state is :dismantled
        } else {
          now.recorded[at] == each
        }
      }
  }
}

// It's the name of a recorded pack, and not of one that has shipped or is already dismantled.
spec fn can_dismantle(name: Str, orders: [Order]) -> Bool {
  any order in orders {
    any each in order.recorded { is_name_of(name, each, order) }
  }
    and every order in orders {
      every each in order.recorded {
        not is_name_of(name, each, order) or each.state is not :shipped(_) | :dismantled
      }
    }
}

// Two spellings of a pack's name have the same key.
data NameKey { design: Text, number: Text }

spec fn is_key_of(key: NameKey, recorded: Recorded, order: Order) -> Bool {
  key.design == labels.key_of(order.design.name) and key.number == "{recorded.number}"
}

fn key_of_pack(recorded: Recorded, order: Order) -> NameKey {
  NameKey { design: labels.key_of(order.design.name), number: "{recorded.number}" }
}

// A design's name may have hyphens of its own.
fn key_of_name(name: Str) -> NameKey? {
  (design, number) = name.cut_last('-')
  NameKey { design: labels.key_of(design), number: try number }
}

fn keys_where(orders: [Order], has_state: fn(State) -> Bool) -> Set<NameKey> {
  claim every key: NameKey {
    result.has(key) == any order in orders {
      any each in order.recorded { has_state(each.state) and is_key_of(key, each, order) }
    }
  }

  var keys = Set<NameKey>()
  for order in orders {
    for recorded in order.recorded {
      if has_state(recorded.state) { keys.add(key_of_pack(recorded, order)) }
    }
  }

  keys
}

// Fails at the first name whose pack can't be dismantled.
fn look_up(names: [Text], orders: [Order]) -> Set<NameKey> {
  claim succeeds == every name in names { can_dismantle(name, orders) }
  claim if succeeds {
    every key: NameKey {
      result.has(key) == any name in names { key_of_name(name) == key }
    }
  }

  known = keys_where(orders, _ => true)
  shipped = keys_where(orders, state => state is :shipped(_))
  dismantled = keys_where(orders, state => state is :dismantled)
  var named = Set<NameKey>()
  for name in names {
    key = key_of_name(name) else fail refusal(name, "a pack is named as in drill-1")
    if not known.has(key) { fail refusal(name, "it isn't in the record") }
    if shipped.has(key) { fail refusal(name, "it has shipped") }
    if dismantled.has(key) { fail refusal(name, "it's already dismantled") }
    named.add(key)
  }

  named
}

fn refusal(name: Str, why: Str) -> Refusal { Refusal { message: "can't dismantle {name}: {why}" } }

// Refuses all the names of one design's packs together.
pub fn refusal_for(design: Design, names: [Text], why: Str) -> Refusal {
  own = names.filter(name => key_of_name(name)?.design == labels.key_of(design.name))
  refusal(own.join(", "), why)
}

pub fn dismantle(names: [Text], orders: [Order]) -> List<Order> {
  claim if succeeds { are_dismantled_as_named(result, orders, names) }
  claim if succeeds {
    every name in names { can_dismantle(name, orders) }
  }

  // Whatever is typed, a pack that's with a customer stays in the record.
  claim if succeeds {
    every order_at, order in orders {
      every at, each in order.recorded {
        each.state is not :shipped(_) or result[order_at].recorded[at] == each
      }
    }
  }

  if names.is_empty() { return orders }
  named = look_up(names, orders)
  orders.map(order => Order {
    ..order,
    recorded: order.recorded.map(each => {
      if named.has(key_of_pack(each, order)) {
        Recorded { ..each, state: :dismantled }
      } else {
        each
      }
    }),
  })
}
