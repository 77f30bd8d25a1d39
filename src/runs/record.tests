// Runs that read a record, or refuse it.
import random
import server/scenarios { CommandResult, read_file, run_command, write_file }
import ./machine {
  check_printout, check_refusal, example_designs, planning, reading, saving, with_example,
  with_machine, write_cells, write_designs, write_record,
}
import ./trials { Trial }

// Gives each cell its position as an id, with up to three zeros in front.
fn with_numeric_ids(take trial: Trial, edit rng: random.Rng) -> Trial {
  for at, edit cell in trial.cells { cell.id = "{"0".repeat(rng.below(4))}{at}" }
  trial
}

test "recorded packs are counted but not shown again, and one on hold is short" with scenarios {
  with_example(() => {
    write_file("designs.csv", example_designs.replace("torch,2", "torch,3"))
    write_record("torch,4,1,C12\ntorch,4,2,C08\ntorch,2,1,X\ntorch,2,2,Y\n")
    outcome = run_command(reading)
    expect outcome.exit_code == 1 and outcome.stderr == "cellmatch: orders are short: torch by 1\n"
    expect outcome.stdout.contains("\n\nREPAIRS\ntorch-4 on hold\n\nASSEMBLY MAPS\n")
    expect outcome.stdout.lines().filter(line => line.starts_with("Pack "))
      == ["Pack drill-1 (3s2p)", "Pack torch-5 (2s1p)"]
  })
}

test "a shipped pack counts toward the quantity, and a dismantled one only keeps its number"
    with scenarios {
  with_machine(() => {
    write_cells("""
      C1,2500,20,B1,T1,A1,no
      C2,2501,20,B1,T1,A2,no
      C3,2502,20,B1,T1,A3,no
      C4,2503,20,B1,T1,A4,no
      C5,2504,20,B1,T1,A5,no
      C6,2505,20,B1,T1,A6,no
      C7,2506,20,B1,T1,A7,no
      C8,2507,20,B1,T1,A8,no
      C9,2508,20,B1,T1,A9,no
      C10,2509,20,B1,T1,A10,no
      """)
    write_designs("""
      saw,0,2,1,2400,2700,25,20,2,10
      bank,2,1,10,2400,2700,25,50,3,0
      """)
    write_record("""
      bank,7,,
      saw,1,,
      bank,2,1,X1
      bank,2,1,X2
      bank,2,1,X3
      bank,2,1,X4
      bank,2,1,X5
      bank,2,1,X6
      bank,2,1,X7
      bank,2,1,X8
      bank,2,1,X9
      bank,2,1,X10
      """)
    check_printout(reading, 0, """
      ORDERS
      Design  Layout  Ordered  Issued  Short
      saw     2s1p          0       0      0
      bank    1s10p         2       2      0

      BATCHES, OLDEST FIRST
      Batch  Cells  Packed  Left over
      B1        10      10          0

      REPAIRS
      None.

      ASSEMBLY MAPS
      Pack bank-8 (1s10p)
      Group totals:     25045 to 25045 mAh, spread 0 (0 allowed)
      Cell capacities:  2500 to 2509 mAh, spread 9 (50 allowed)
      Cell resistances: 20 to 20 mOhm, spread 0 (3 allowed)
      Group  Total mAh  Cells
          1      25045  C1     C2   C3  C4  C5  C6  C7  C8
                        C9     C10

      PICKING ORDER
      Tray  Slot  Cell  Pack    Group
      T1    A1    C1    bank-8      1
      T1    A2    C2    bank-8      1
      T1    A3    C3    bank-8      1
      T1    A4    C4    bank-8      1
      T1    A5    C5    bank-8      1
      T1    A6    C6    bank-8      1
      T1    A7    C7    bank-8      1
      T1    A8    C8    bank-8      1
      T1    A9    C9    bank-8      1
      T1    A10   C10   bank-8      1

      LEFT OVER
      None.
      """)
  })
}

test "packs keep their cells when the record loses its leading zeros" with scenarios {
  with_machine(() => {
    write_cells("""
      0001,2512,18.2,B9,T1,A1,no
      0002,2488,19,B9,T1,A2,no
      0003,2530,18.7,B9,T1,A3,no
      0004,2501,18.4,B9,T1,A4,yes
      0005,2495,19.6,B9,T1,A9,no
      0006,2210,21.5,B9,T1,A10,no
      0007,2521,18.9,B9,T1,B1,no
      0008,2640,18.1,B9,T1,B2,no
      0009,2507,17.8,B10,T2,A1,no
      0010,2499,18.5,B10,T2,A2,no
      0011,2516,34,B10,T2,A3,no
      0012,2568,17.9,B10,T2,A4,no
      0013,2574,18.3,B10,T2,A5,no
      0014,2503,18.8,B10,T2,A6,no
      """)
    write_designs("""
      drill,2,3,2,2400,2700,25,50,3,10
      torch,2,2,1,2400,2700,25,20,2,10
      """)
    write_record("""
      drill,1,1,10
      drill,1,1,1
      drill,1,2,5
      drill,1,2,7
      drill,1,3,2
      drill,1,3,3
      torch,1,1,9
      torch,1,2,14
      torch,2,1,13
      torch,2,2,12
      """)
    check_printout(saving, 1, """
      ORDERS
      Design  Layout  Ordered  Issued  Short
      drill   3s2p          2       1      1
      torch   2s1p          2       2      0

      BATCHES, OLDEST FIRST
      Batch  Cells  Packed  Left over
      B9         8       5          3
      B10        6       5          1

      REPAIRS
      None.

      ASSEMBLY MAPS
      None.

      PICKING ORDER
      None.

      LEFT OVER
      Cells  Reason
          1  quarantined
          1  capacity too low
          1  too few similar cells left (drill); not needed (torch)
          1  resistance too high

      Tray  Slot  Cell  Batch   mAh  mOhm  Reason
      T1    A4    0004  B9     2501  18.4  quarantined
      T1    A10   0006  B9     2210  21.5  capacity too low
      T1    B2    0008  B9     2640  18.1  too few similar cells left (drill); not needed (torch)
      T2    A3    0011  B10    2516    34  resistance too high
      """)
    saved = read_file("packs.csv") else panic("it was saved")
    expect saved.lines().map(line => "{line.cut_last(',').1 else ""}").join(" ")
      == "cell 0010 0001 0005 0007 0002 0003 0009 0014 0013 0012"
  })
}

test "leading zeros in the record change neither the plan nor what's saved" (seed: Int)
    with scenarios {
  var rng = random.new(seed)
  before = with_numeric_ids(trials.varied(seed), edit rng)
  var after = with_numeric_ids(before, edit rng)
  after.pass_a_day(edit rng)
  with_example(() => {
    write_file("cells.csv", before.cells_file())
    write_file("designs.csv", before.designs_file())
    _ = run_command(saving)
    var respelled: Text = read_file("packs.csv") else panic("it was saved")
    for at, cell in before.cells {
      respelled = respelled.replace(",{cell.id}\n", ",{after.cells[at].id}\n")
    }

    write_file("cells.csv", after.cells_file())
    write_file("designs.csv", after.designs_file())
    write_file("respelled.csv", respelled)
    outcome = run_command(saving)
    expect outcome.exit_code <= 1
    expect outcome == run_command(saving.replace("packs", "respelled"))
    expect read_file("packs.csv") == read_file("respelled.csv")
  })
}

test "a missing record is a mistake" with scenarios {
  with_example(() => {
    expect run_command("{planning} --record new.csv")
      == CommandResult { exit_code: 2, stderr: "cellmatch: new.csv: no such file or folder\n" }
  })
}

test "a mistake in the record is refused, and nothing is saved" with scenarios {
  with_machine(() => {
    (quantity, record, line) = each(
      (2, "torch,1,1,C1\ntorch,1,2,C2\ntorch,2,1,C3\ntorch,2,2,c1\n", 5),
      (2, "torch,1,1,C1\ntorch,1,2,C9\n", 3),
      (1, "torch,1,1,X1\ntorch,1,2,X2\ntorch,2,1,C1\ntorch,2,2,C2\n", 4),
    )
    write_cells("""
      C1,2501,18,B1,T1,A1,no
      C2,2502,18,B1,T1,A2,no
      C3,2503,18,B1,T1,A3,no
      C4,2504,18,B1,T1,A4,no
      """)
    write_designs("torch,{quantity},2,1,2400,2700,25,20,2,10")
    write_record(record)
    check_refusal(saving, "packs.csv: line {line}:")
  })
}

test "a damaged record is used or refused, and never crashes" (position: u16, new_byte: u8?)
    with scenarios {
  with_example(() => {
    _ = run_command(saving)
    var damaged = scenarios.read_file_bytes("packs.csv") else panic("it was saved")
    at = Int(position) % damaged.size
    if new_byte is some(byte) { damaged[at] = byte } else { damaged.truncate(at) }
    write_file("packs.csv", damaged)
    outcome = run_command(saving)
    expect outcome.exit_code <= 2
    expect outcome.stdout.is_empty() == (outcome.exit_code == 2)
    expect outcome.exit_code < 2 or scenarios.read_file_bytes("packs.csv") == damaged
  })
}
