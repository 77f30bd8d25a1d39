// Runs on generated stock, whose whole printout the audit checks.
import random
import server/scenarios { read_file, run_command, write_file }
import ./audit
import ./machine { planning, saving, with_example, with_machine }
import ./trials { SmallCell, SmallDesign, Trial }

// Returns what was printed.
fn run_and_audit(trial: Trial) -> Text {
  var printout = ""
  with_machine(() => {
    write_file("cells.csv", trial.cells_file())
    write_file("designs.csv", trial.designs_file())
    write_file("packs.csv", trial.record_file())
    option = if trial.record is none { "" } else { " --record packs.csv" }
    outcome = run_command("{planning}{option}")
    audit.check_plan(outcome, trial)
    printout = outcome.stdout
  })

  printout
}

// Audits a saved run on each of four days, and returns the commands and all that they printed.
fn run_for_days(take trial: Trial, seed: Int, dismantles: Bool = false) -> Text {
  var rng = random.new(seed), printouts = ""
  trial.record = List<trials.TestPack>()
  with_example(() => {
    for _ in 0..4 {
      write_file("cells.csv", trial.cells_file())
      write_file("designs.csv", trial.designs_file())
      names = if dismantles { trial.dismantle_some(edit rng) } else { List<Text>() }
      command = saving + names.map(name => " --dismantle {name}").join("")
      outcome = run_command(command)
      audit.check_plan(outcome, trial)
      trial.record = audit.record_after(outcome.stdout, trial)
      expect read_file("packs.csv") == trial.record_file()
      printouts.add("{command}\n{outcome.stdout}")
      trial.pass_a_day(edit rng)
    }
  })

  printouts
}

test "the printed plan keeps every rule" (cells: List<SmallCell>, wanted: List<SmallDesign>)
    with scenarios {
  _ = run_and_audit(trials.small(cells, wanted))
}

test "the printed plan keeps every rule when designs compete for a full tray" (
  cells: [SmallCell; 40],
  wanted: [SmallDesign; 3],
) with scenarios {
  _ = run_and_audit(trials.small(cells, wanted))
}

test "the printed plan keeps every rule on varied stock" (seed: Int) with scenarios {
  _ = run_and_audit(trials.varied(seed))
}

test "the printed plan keeps every rule on even batches" with scenarios {
  for seed in 0..200 { _ = run_and_audit(trials.even_batches(seed)) }
}

test "the printed plan keeps every rule when there are barely enough cells" with scenarios {
  for seed in 0..100 { _ = run_and_audit(trials.barely_enough(seed)) }
}

test "the printed plan keeps every rule after a whole batch is recalled" with scenarios {
  for seed in 0..150 { _ = run_and_audit(trials.recall(seed)) }
}

test "varied stock reaches large packs and every reason" with scenarios {
  printouts = List.filled_by(200, seed => run_and_audit(trials.varied(seed))).join("")
  for words in [
    "(13s4p)",
    "s10p)",
    "quarantined",
    "capacity too low",
    "capacity too high",
    "resistance too high",
    "not needed",
    "too few similar cells left",
    "no balanced groups found",
  ] {
    expect printouts.contains(words)
  }
}

test "saved runs keep every rule when designs compete for a full tray" (
  cells: [SmallCell; 40],
  wanted: [SmallDesign; 3],
  seed: Int,
) with scenarios {
  _ = run_for_days(trials.small(cells, wanted), seed)
}

test "saved runs keep every rule on varied stock, with many repairs and holds" with scenarios {
  printouts = List.filled_by(150, seed => run_for_days(trials.varied(seed), seed)).join("")
  expect printouts.count(" out, ") >= 300 and printouts.count(" on hold") >= 300
}

test "saved runs that dismantle packs keep every rule when designs compete for a full tray" (
  cells: [SmallCell; 40],
  wanted: [SmallDesign; 3],
  seed: Int,
) with scenarios {
  _ = run_for_days(trials.small(cells, wanted), seed, dismantles: true)
}

test "saved runs that dismantle packs keep every rule on varied stock" with scenarios {
  days =
    List.filled_by(150, seed => run_for_days(trials.varied(seed), seed, dismantles: true)).join("")
  expect days.count("--dismantle") >= 300 and days.count(" out, ") >= 300
}
