// These tests run the real main on a simulated machine.
import random
import server/scenarios { CommandResult, read_file, run_command, write_file }
import ./audit
import ./runs/machine {
  example_cells, example_designs, planning, reading, record_headings, saving, with_example,
  with_machine, write_cells, write_designs, write_record,
}
import ./trials { SmallCell, SmallDesign, Trial }

const example_plan: [u8] = embed "../example/plan.txt"

test "prints the example's plan" with scenarios {
  with_example(() => {
    expect run_command(planning) == CommandResult { stdout: example_plan.utf8_lossy() }
  })
}

test "a short order exits with 1, and the packs that were made are still printed" with scenarios {
  with_example(() => {
    write_file("designs.csv", example_designs.replace("torch,2", "torch,5"))
    outcome = run_command(planning)
    expect outcome.exit_code == 1 and outcome.stderr == "cellmatch: orders are short: torch by 3\n"
    expect outcome.stdout.contains("Pack torch-2") and not outcome.stdout.contains("Pack torch-3")
  })
}

test "a mistake in the input exits with 2, and prints no plan" with scenarios {
  with_example(() => {
    expect run_command("cells.csv").exit_code == 2
    expect run_command("cells.csv x")
      == CommandResult { exit_code: 2, stderr: "cellmatch: x: no such file or folder\n" }

    write_file("cells.csv", example_cells.replace("C14", "C01"))
    expect run_command(planning) == CommandResult {
      exit_code: 2,
      stderr: "cellmatch: cells.csv: line 15: cell C01 is already on line 2\n",
    }
  })
}

test "text that isn't UTF-8 is refused with its line" with scenarios {
  with_example(() => {
    // This is how a spreadsheet on Windows may save the Ä in TÄ.
    write_file("cells.csv", example_cells.replace("T2,A1", [u8('T'), 0xc4, ',', 'A', '1']))
    expect run_command(planning) == CommandResult {
      exit_code: 2,
      stderr: "cellmatch: cells.csv: line 10: the text isn't UTF-8\n",
    }
  })
}

test "a damaged file is planned or refused, and never crashes" (
  is_in_cells: Bool,
  position: u16,
  new_byte: u8?,
) with scenarios {
  var damaged = copy if is_in_cells { example_cells } else { example_designs }
  at = Int(position) % damaged.size
  if new_byte is some(byte) { damaged[at] = byte } else { damaged.truncate(at) }
  with_example(() => {
    write_file(if is_in_cells { "cells.csv" } else { "designs.csv" }, damaged)
    outcome = run_command(planning)
    expect outcome.exit_code <= 2
    expect outcome.stdout.is_empty() == (outcome.exit_code == 2)
  })
}

// Returns what was printed.
fn run_and_audit(trial: Trial) -> Text {
  var printout = ""
  with_machine(() => {
    write_file("cells.csv", trial.cells_file())
    write_file("designs.csv", trial.designs_file())
    write_file("packs.csv", trial.record_file())
    option = if trial.record is none { "" } else { " --record packs.csv" }
    outcome = run_command("{planning}{option}")
    audit.check_plan(outcome, trial)
    printout = outcome.stdout
  })

  printout
}

test "the printed plan keeps every rule" (cells: List<SmallCell>, wanted: List<SmallDesign>)
    with scenarios {
  _ = run_and_audit(trials.small(cells, wanted))
}

test "the printed plan keeps every rule when designs compete for a full tray" (
  cells: [SmallCell; 40],
  wanted: [SmallDesign; 3],
) with scenarios {
  _ = run_and_audit(trials.small(cells, wanted))
}

test "the printed plan keeps every rule on varied stock" (seed: Int) with scenarios {
  _ = run_and_audit(trials.varied(seed))
}

test "the printed plan keeps every rule on even batches" with scenarios {
  for seed in 0..200 { _ = run_and_audit(trials.even_batches(seed)) }
}

test "the printed plan keeps every rule when there are barely enough cells" with scenarios {
  for seed in 0..100 { _ = run_and_audit(trials.barely_enough(seed)) }
}

test "the printed plan keeps every rule after a whole batch is recalled" with scenarios {
  for seed in 0..150 { _ = run_and_audit(trials.recall(seed)) }
}

test "varied stock reaches large packs and every reason" with scenarios {
  printouts = List.filled_by(200, seed => run_and_audit(trials.varied(seed))).join("")
  for words in [
    "(13s4p)",
    "s10p)",
    "quarantined",
    "capacity too low",
    "capacity too high",
    "resistance too high",
    "not needed",
    "too few similar cells left",
    "no balanced groups found",
  ] {
    expect printouts.contains(words)
  }
}

test "recorded packs are counted but not shown again, and one on hold is short" with scenarios {
  with_example(() => {
    write_file("designs.csv", example_designs.replace("torch,2", "torch,3"))
    write_record("torch,4,1,C12\ntorch,4,2,C08\ntorch,2,1,X\ntorch,2,2,Y\n")
    outcome = run_command(reading)
    expect outcome.exit_code == 1 and outcome.stderr == "cellmatch: orders are short: torch by 1\n"
    expect outcome.stdout.contains("\n\nREPAIRS\ntorch-4 on hold\n\nASSEMBLY MAPS\n")
    expect outcome.stdout.lines().filter(line => line.starts_with("Pack "))
      == ["Pack drill-1 (3s2p)", "Pack torch-5 (2s1p)"]
  })
}

test "a missing record is a mistake" with scenarios {
  with_example(() => {
    expect run_command("{planning} --record new.csv")
      == CommandResult { exit_code: 2, stderr: "cellmatch: new.csv: no such file or folder\n" }
  })
}

test "a repair is listed, mapped and picked" with scenarios {
  with_example(() => {
    write_record("torch,1,1,C14\ntorch,1,2,C04\n")
    printout = run_command(reading).stdout
    expect printout.contains("REPAIRS\ntorch-1 group 2: C04 out, C05 in\n\n")
    expect printout.contains("    1       2503  C14\n    2       2495  C05\n")
    expect printout.contains("C05   torch-1      2") and not printout.contains("C14   torch-1")
  })
}

test "only --save changes the record, and it needs one" with scenarios {
  with_example(() => {
    expect run_command(reading).exit_code == 0
    outcome = run_command("{planning} --save")
    expect outcome.exit_code == 2 and outcome.stdout.is_empty()
    expect outcome.stderr.contains("--save needs --record")
    expect read_file("packs.csv") == record_headings

    expect run_command("{planning} --record new.csv --save").exit_code == 2
    expect read_file("new.csv") is none
  })
}

test "a save that fails exits with 3, and leaves the old record" with scenarios {
  with_example(() => {
    scenarios.set_disk_fault(:full)
    outcome = run_command(saving)
    expect outcome.exit_code == 3 and outcome.stderr.contains("don't use this plan: packs.csv")
    expect read_file("packs.csv") == record_headings
  })
}

test "whatever fails, the record is the old one or the new one" with scenarios {
  with_example(() => scenarios.check_all_or_nothing(saving))
}

test "of two runs that save at once, neither loses the other's packs" with scenarios {
  with_example(() => {
    write_file("fewer.csv", example_designs.replace("drill,1", "drill,0"))
    scenarios.check_concurrent(saving, saving.replace("designs", each("designs", "fewer")), busy: [
      "changed",
    ])
  })
}

const one_torch = "{record_headings}torch,1,1,C14\ntorch,1,2,C04\n"

test "a dismantled pack's name isn't used again, though no pack was made in its stead"
    with scenarios {
  with_example(() => {
    write_file("packs.csv", one_torch)
    write_file("strict.csv", example_designs.replace(",25,", ",1,"))
    expect run_command("{saving.replace("designs", "strict")} --dismantle torch-1").exit_code == 1
    expect read_file("packs.csv") == "{record_headings}torch,1,,\n"

    expect run_command(saving).stdout.lines().filter(line => line.starts_with("Pack torch"))
      == ["Pack torch-2 (2s1p)", "Pack torch-3 (2s1p)"]
  })
}

test "dismantling a pack doesn't excuse a mistake in the record" with scenarios {
  (rows, problem) = each(
    ("torch,2,1,C01\n", "line 4: pack torch-2 has too few cells in group 2"),
    ("torch,2,1,C01\ntorch,2,2,C14\n", "line 5: cell C14 is already on line 2"),
    (
      "torch,2,1,C01\ntorch,2,2,X\n",
      "line 5: pack torch-2 has some cells in the cell list, but not X",
    ),
    (
      "torch,2,1,C01\ntorch,2,2,C02\ntorch,3,1,X\ntorch,3,2,Y\ntorch,4,1,V\ntorch,4,2,W\n",
      "line 8: pack torch-4 is more than the quantity of 2 allows",
    ),
  )
  with_example(() => {
    write_file("packs.csv", one_torch + rows)
    expect run_command("{saving} --dismantle torch-2")
      == CommandResult { exit_code: 2, stderr: "cellmatch: packs.csv: {problem}\n" }
    expect read_file("packs.csv") == one_torch + rows
  })
}

type Fate = intact | held | shipped | dismantled | named
type UpToFive = Int where 0 <= it <= 5

test "the quantity is judged by the packs that remain after dismantling" (
  fates: [Fate; 4],
  quantity: UpToFive,
) with scenarios {
  var cells = "", record = "{record_headings}"
  var command = "{saving}", remaining = List<Int>()
  for at, fate in fates {
    number = at + 1
    if fate != :shipped {
      cells.add("c{at},{if fate == :held { 9 } else { 1 }},1,B,T,{at},no\n")
    }

    record.add(if fate == :dismantled { "pen,{number},,\n" } else { "pen,{number},1,c{at}\n" })
    if fate == :named { command.add(" --dismantle Pen-{number}") }
    if fate is not :dismantled | :named { remaining.push(number) }
  }

  with_machine(() => {
    write_cells(cells)
    write_designs("pen,{quantity},1,1,1,1,1,0,0,0\n")
    write_file("packs.csv", record)
    outcome = run_command(command)
    if remaining.get(quantity) is some(extra) {
      problem = "line {extra + 1}: pack pen-{extra} is more than the quantity of {quantity} allows"
      expect outcome == CommandResult { exit_code: 2, stderr: "cellmatch: packs.csv: {problem}\n" }
      expect read_file("packs.csv") == record
    } else {
      expect outcome.exit_code == if fates.has(:held) or quantity > fates.size { 1 } else { 0 }
    }
  })
}

test "a run that saves at the same time doesn't bring a dismantled pack back" with scenarios {
  with_example(() => {
    write_file("packs.csv", one_torch)
    scenarios.check_concurrent("{saving} --dismantle torch-1", saving, busy: ["changed"])
  })
}

// Audits a saved run on each of four days, and returns the commands and all that they printed.
fn run_for_days(take trial: Trial, seed: Int, dismantles: Bool = false) -> Text {
  var rng = random.new(seed), printouts = ""
  trial.record = List<trials.TestPack>()
  with_example(() => {
    for _ in 0..4 {
      write_file("cells.csv", trial.cells_file())
      write_file("designs.csv", trial.designs_file())
      names = if dismantles { trial.dismantle_some(edit rng) } else { List<Text>() }
      command = saving + names.map(name => " --dismantle {name}").join("")
      outcome = run_command(command)
      audit.check_plan(outcome, trial)
      trial.record = audit.record_after(outcome.stdout, trial)
      expect read_file("packs.csv") == trial.record_file()
      printouts.add("{command}\n{outcome.stdout}")
      trial.pass_a_day(edit rng)
    }
  })

  printouts
}

test "saved runs keep every rule when designs compete for a full tray" (
  cells: [SmallCell; 40],
  wanted: [SmallDesign; 3],
  seed: Int,
) with scenarios {
  _ = run_for_days(trials.small(cells, wanted), seed)
}

test "saved runs keep every rule on varied stock, with many repairs and holds" with scenarios {
  printouts = List.filled_by(150, seed => run_for_days(trials.varied(seed), seed)).join("")
  expect printouts.count(" out, ") >= 300 and printouts.count(" on hold") >= 300
}

test "saved runs that dismantle packs keep every rule when designs compete for a full tray" (
  cells: [SmallCell; 40],
  wanted: [SmallDesign; 3],
  seed: Int,
) with scenarios {
  _ = run_for_days(trials.small(cells, wanted), seed, dismantles: true)
}

test "saved runs that dismantle packs keep every rule on varied stock" with scenarios {
  days =
    List.filled_by(150, seed => run_for_days(trials.varied(seed), seed, dismantles: true)).join("")
  expect days.count("--dismantle") >= 300 and days.count(" out, ") >= 300
}

// Gives each cell its position as an id, with up to three zeros in front.
fn with_numeric_ids(take trial: Trial, edit rng: random.Rng) -> Trial {
  for at, edit cell in trial.cells { cell.id = "{"0".repeat(rng.below(4))}{at}" }
  trial
}

test "leading zeros in the record change neither the plan nor what's saved" (seed: Int)
    with scenarios {
  var rng = random.new(seed)
  before = with_numeric_ids(trials.varied(seed), edit rng)
  var after = with_numeric_ids(before, edit rng)
  after.pass_a_day(edit rng)
  with_example(() => {
    write_file("cells.csv", before.cells_file())
    write_file("designs.csv", before.designs_file())
    _ = run_command(saving)
    var respelled: Text = read_file("packs.csv") else panic("it was saved")
    for at, cell in before.cells {
      respelled = respelled.replace(",{cell.id}\n", ",{after.cells[at].id}\n")
    }

    write_file("cells.csv", after.cells_file())
    write_file("designs.csv", after.designs_file())
    write_file("respelled.csv", respelled)
    outcome = run_command(saving)
    expect outcome.exit_code <= 1
    expect outcome == run_command(saving.replace("packs", "respelled"))
    expect read_file("packs.csv") == read_file("respelled.csv")
  })
}

test "a damaged record is used or refused, and never crashes" (position: u16, new_byte: u8?)
    with scenarios {
  with_example(() => {
    _ = run_command(saving)
    var damaged = scenarios.read_file_bytes("packs.csv") else panic("it was saved")
    at = Int(position) % damaged.size
    if new_byte is some(byte) { damaged[at] = byte } else { damaged.truncate(at) }
    write_file("packs.csv", damaged)
    outcome = run_command(saving)
    expect outcome.exit_code <= 2
    expect outcome.stdout.is_empty() == (outcome.exit_code == 2)
    expect outcome.exit_code < 2 or scenarios.read_file_bytes("packs.csv") == damaged
  })
}
