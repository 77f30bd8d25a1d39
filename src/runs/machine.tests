// The simulated machine on which the tests in this folder run the real main.
import server/scenarios { read_file, run_command, write_file }
import ../main

const cell_headings = "id,capacity_mah,resistance_mohm,batch,tray,slot,quarantined\n"

const design_headings = "design,quantity,series,parallel,min_cell_mah,max_cell_mah,"
  + "max_cell_mohm,cell_spread_mah,cell_spread_mohm,group_spread_mah\n"

pub const record_headings = "design,pack,group,cell\n"

pub const example_cells: [u8] = embed "../../example/cells.csv"
pub const example_designs: [u8] = embed "../../example/designs.csv"

// The arguments for a run with no record, for one that reads it, and for one that saves it too.
pub const planning = "cells.csv designs.csv"
pub const reading = "cells.csv designs.csv --record packs.csv"
pub const saving = "cells.csv designs.csv --record packs.csv --save"

// The machine starts with a record of no packs, and no other file.
pub fn with_machine(scene: fn()) {
  scenarios.run(main.main, autostart: false, () => {
    write_record("")
    scene()
  })
}

// It also has the example's cells and designs.
pub fn with_example(scene: fn()) {
  with_machine(() => {
    write_file("cells.csv", example_cells)
    write_file("designs.csv", example_designs)
    scene()
  })
}

pub fn write_cells(rows: Str) { write_file("cells.csv", "{cell_headings}{rows}") }

pub fn write_designs(rows: Str) { write_file("designs.csv", "{design_headings}{rows}") }

pub fn write_record(rows: Str) { write_file("packs.csv", "{record_headings}{rows}") }

pub fn check_printout(command: Str, exit_code: Int, printout: Str) {
  outcome = run_command(command)
  expect outcome.stdout == "{printout}\n"
  expect outcome.exit_code == exit_code
}

// The run is refused with these words, and prints no plan and leaves the record as it was.
pub fn check_refusal(command: Str, words: Str) {
  before = read_file("packs.csv")
  outcome = run_command(command)
  expect outcome.exit_code == 2 and outcome.stdout.is_empty() and outcome.stderr.contains(words)
  expect read_file("packs.csv") == before
}
