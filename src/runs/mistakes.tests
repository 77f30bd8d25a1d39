// Runs that are refused for a mistake in the cells, the designs or the command line.
import server/scenarios { CommandResult, run_command, write_file }
import ./machine {
  example_cells, example_designs, planning, with_example, with_machine, write_cells, write_designs,
}

test "a mistake in the input exits with 2, and prints no plan" with scenarios {
  with_example(() => {
    expect run_command("cells.csv").exit_code == 2
    expect run_command("cells.csv x")
      == CommandResult { exit_code: 2, stderr: "cellmatch: x: no such file or folder\n" }

    write_file("cells.csv", example_cells.replace("C14", "C01"))
    expect run_command(planning) == CommandResult {
      exit_code: 2,
      stderr: "cellmatch: cells.csv: line 15: cell C01 is already on line 2\n",
    }
  })
}

test "text that isn't UTF-8 is refused with its line" with scenarios {
  with_example(() => {
    // This is how a spreadsheet on Windows may save the Ä in TÄ.
    write_file("cells.csv", example_cells.replace("T2,A1", [u8('T'), 0xc4, ',', 'A', '1']))
    expect run_command(planning) == CommandResult {
      exit_code: 2,
      stderr: "cellmatch: cells.csv: line 10: the text isn't UTF-8\n",
    }
  })
}

test "007 and 7 are one cell, but C07 and C7 are two" with scenarios {
  with_machine(() => {
    write_cells("""
      C07,2500,20,B1,T1,A1,no
      C7,2500,20,B1,T1,A2,no
      007,2500,20,B1,T1,A3,no
      70,2500,20,B1,T1,A4,no
      7,2500,20,B1,T1,A5,no
      """)
    write_designs("""
      drill,1,3,2,2400,2700,25,50,3,10
      torch,2,2,1,2400,2700,25,20,2,10
      """)
    expect run_command(planning) == CommandResult {
      exit_code: 2,
      stderr: "cellmatch: cells.csv: line 6: cell 7 is already on line 4\n",
    }
  })
}

test "a damaged file is planned or refused, and never crashes" (
  is_in_cells: Bool,
  position: u16,
  new_byte: u8?,
) with scenarios {
  var damaged = copy if is_in_cells { example_cells } else { example_designs }
  at = Int(position) % damaged.size
  if new_byte is some(byte) { damaged[at] = byte } else { damaged.truncate(at) }
  with_example(() => {
    write_file(if is_in_cells { "cells.csv" } else { "designs.csv" }, damaged)
    outcome = run_command(planning)
    expect outcome.exit_code <= 2
    expect outcome.stdout.is_empty() == (outcome.exit_code == 2)
  })
}
