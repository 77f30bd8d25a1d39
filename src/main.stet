// cellmatch CELLS DESIGNS [--record FILE [--dismantle PACK]... [--save]]
//
// Reads the files, plans the packs, prints the plan and saves the record. No other module does
// input or output.
import cli
import file_changes { Snapshot }
import io
import system
import ./designs
import ./dismantling { Refusal }
import ./judging
import ./lost_packs
import ./planner
import ./plans { Plan }
import ./priority
import ./records
import ./repairs/older_spares
import ./report
import ./rotation
import ./sheets { Mistake }
import ./stock

// Sorts measured battery cells into packs whose parallel groups have nearly equal capacity.
//
// CELLS is a CSV file with the columns id, capacity_mah, resistance_mohm, batch, tray, slot,
// quarantined (yes or no) and, if the batches' names don't sort from oldest to newest, made.
//
// DESIGNS is a CSV file with the columns design, quantity, series, parallel, min_cell_mah,
// max_cell_mah, max_cell_mohm, cell_spread_mah, cell_spread_mohm and group_spread_mah.
//
// The record is a CSV file with just the columns design, pack, group and cell. It starts as those
// headings alone.
//
// Exits with 0 if every order is filled, 1 if any is short, 2 for a mistake in the input, and 3 if
// the plan couldn't be printed or the record couldn't be saved.
data Options {
  cells: cli.File,
  designs: cli.File,
  record: cli.File?,      // read the packs issued so far from FILE
  dismantle: List<Text>,  // free the cells of a recorded pack, such as drill-1
  save: Bool,             // rewrite the record once the plan is printed
}
  where not save or record is not none, "--save needs --record",
    dismantle.is_empty() or record is not none, "--dismantle needs --record"

Options is cli.Cli {
  cells as "CELLS", designs as "DESIGNS", record as "--record FILE", dismantle as "--dismantle PACK"
}

// Why a run ends early.
data Stop { exit_code: u8, message: Text }

// Returns what the file says, and the bytes that said it.
fn load<T: Owned>(file: cli.File, read: fn(Str) -> T fails Mistake | Refusal) -> (T, Snapshot) {
  bytes = io.read(file.path()) catch e { fail Stop { exit_code: 2, message: "{e.unquoted()}" } }
  value = read(sheets.text_of(bytes)) catch e {
    message = match e {
      Mistake(mistake) => "{file.path()}: {mistake.message}"
      Refusal(refusal) => refusal.message
    }

    fail Stop { exit_code: 2, message }
  }

  (value, Snapshot { bytes })
}

inline fn print_plan(plan: Plan, has_record: Bool) {
  io.with_stdout(add => add(report.text_of(plan, has_record))) catch e {
    fail Stop { exit_code: 3, message: "the plan is incomplete: {e.text()}" }
  }
}

// Fails if the file has changed since it was read. Saving over another run's packs would free their
// cells and their numbers to be issued again.
fn save_record(file: cli.File, as_read: Snapshot, plan: Plan) {
  as_read.replace_if_unchanged(file.path(), records.text_of(plan)) catch e {
    message = "couldn't save the record, so don't use this plan: {e.unquoted()}"
    fail Stop { exit_code: 3, message }
  }
}

// Returns the plan once it has been printed, and saved if that's asked for. This and `print_plan`
// are inline so that main's claims are proved through them, which is several times as quick.
inline fn run(options: Options) -> Plan {
  (cells, _) = load(options.cells, stock.read_cells)
  (wanted, _) = load(options.designs, designs.read_designs)
  file = options.record else {
    plan = planner.make_plan(cells, plans.orders_for(wanted))
    print_plan(plan, has_record: false)
    return plan
  }

  (orders, as_read) =
    load(file, text => judging.starting_orders(text, cells, wanted, options.dismantle))

  // `load` has no claim of its own, so this repeats what `starting_orders` guarantees.
  prove plans.are_for(orders, wanted) and plans.are_untouched(orders)
  plan = planner.make_plan(cells, orders)
  print_plan(plan, has_record: true)
  if options.save { save_record(file, as_read, plan) }
  plan
}

fn complain(exit_code: u8, message: Str) -> u8 {
  io.report(exit_code, "cellmatch: {system.unquoted_line(message)}")
}

fn main() -> u8 {
  // The printed plan is for the cells and designs that were read. No leftover could take the place
  // of a newer cell that it chose. No new pack would serve an earlier design that still wants one,
  // and none is made while a pack of its design that has lost every cell is on hold.
  claim before report.text_of(shown, _) {
    any stock.read_cells(_) returned listed { shown.cells == listed }
      and any designs.read_designs(_) returned listed { plans.are_for(shown.orders, listed) }
      and stock.are_told_apart(shown.cells)
      and rotation.no_older_cell_fits_a_new_pack(shown.orders, shown.cells)
      and older_spares.no_older_cell_fits_a_repair(shown.orders, shown.cells)
      and priority.earlier_designs_come_first(shown.orders, shown.cells)
      and lost_packs.lost_packs_come_first(shown.orders, shown.cells)
  }

  // It starts from the record that was read, less the packs that --dismantle names.
  claim before report.text_of(shown, _) {
    any cli.read<Options> returned options {
      if options.record is none {
        options.dismantle.is_empty() and every order in shown.orders { order.recorded.is_empty() }
      } else {
        any dismantling.dismantle(names, whole) returned left {
          names == options.dismantle
            and every judging.recorded_orders(_, cells, _) returned given {
              cells == shown.cells and given == whole
            }
            and dismantling.are_dismantled_as_named(left, whole, names)
            and plans.follow_from(shown.orders, left)
        }
      }
    }
  }

  // Only --save writes anything, and then it's the plan that has been printed.
  claim before save_record(_, _, saved) {
    any cli.read<Options> returned options { options.save }
      and any report.text_of(shown, _) returned _ { shown == saved }
      and io.with_stdout returned _
  }

  claim never uses files except [files.read, save_record]

  options = cli.read<Options>("cellmatch") catch e { return cli.report(e) }
  plan = run(options) catch e { return complain(e.exit_code, e.message) }
  short = plan.orders.filter(order => order.shortfall() > 0)
  if short.is_empty() { return 0 }
  counts = short.map(order => "{order.design.name} by {order.shortfall()}")
  complain(1, "orders are short: {counts.join(", ")}")
}
