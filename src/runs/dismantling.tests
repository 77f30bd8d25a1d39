// Runs with --dismantle.
import server/scenarios { CommandResult, read_file, run_command, write_file }
import ./machine {
  check_printout, check_refusal, example_designs, planning, reading, record_headings, saving,
  with_example, with_machine, write_cells, write_designs, write_record,
}

type Fate = intact | held | shipped | dismantled | named
type UpToFive = Int where 0 <= it <= 5

const one_torch = "{record_headings}torch,1,1,C14\ntorch,1,2,C04\n"

fn with_drills(scene: fn()) {
  with_machine(() => {
    write_cells("""
      C01,2480,19,B9,T1,A1,no
      C02,2520,19.2,B9,T1,A2,yes
      C03,2490,19.4,B9,T1,A3,no
      C04,2510,18.8,B9,T1,A4,no
      C05,2600,18,B9,T1,A5,no
      C06,2620,18.1,B9,T1,A6,no
      C07,2605,18.2,B9,T1,A7,no
      C08,2612,18.3,B9,T1,A8,no
      C09,2501,19.1,B10,T1,A9,no
      C10,2210,21.5,B10,T1,A10,no
      """)
    write_designs("drill,2,2,2,2400,2700,25,50,3,5")
    write_record("""
      drill,1,1,C01
      drill,1,1,C02
      drill,1,2,C03
      drill,1,2,C04
      drill,2,1,C05
      drill,2,1,C06
      drill,2,2,C07
      drill,2,2,C08
      """)
    scene()
  })
}

fn with_e_bikes(scene: fn()) {
  with_machine(() => {
    write_cells("""
      C01,2500,19,B8,T1,A1,no
      C02,2504,19.1,B8,T1,A2,yes
      C03,2650,18,B9,T1,A3,no
      C04,2652,18.2,B9,T1,A4,yes
      C05,2503,19.3,B9,T1,A5,no
      C06,2506,19.2,B9,T1,A6,yes
      C07,2503,19.3,B11,T1,A7,no
      """)
    write_designs("e-bike,4,2,1,2400,2700,25,20,2,10")
    write_record("""
      e-bike,1,1,C91
      e-bike,1,2,C92
      e-bike,2,1,C01
      e-bike,2,2,C02
      e-bike,3,1,C03
      e-bike,3,2,C04
      e-bike,4,1,C05
      e-bike,4,2,C06
      """)
    scene()
  })
}

// The example has been saved, and then the order for two torches has been cut.
fn with_torches_cut_to(quantity: Int, scene: fn()) {
  with_machine(() => {
    write_cells("""
      C01,2512,18.2,B9,T1,A1,no
      C02,2488,19,B9,T1,A2,no
      C03,2530,18.7,B9,T1,A3,no
      C04,2501,18.4,B9,T1,A4,yes
      C05,2495,19.6,B9,T1,A9,no
      C06,2210,21.5,B9,T1,A10,no
      C07,2521,18.9,B9,T1,B1,no
      C08,2640,18.1,B9,T1,B2,no
      C09,2507,17.8,B10,T2,A1,no
      C10,2499,18.5,B10,T2,A2,no
      C11,2516,34,B10,T2,A3,no
      C12,2568,17.9,B10,T2,A4,no
      C13,2574,18.3,B10,T2,A5,no
      C14,2503,18.8,B10,T2,A6,no
      """)
    write_designs("""
      drill,1,3,2,2400,2700,25,50,3,10
      torch,{quantity},2,1,2400,2700,25,20,2,10
      """)
    write_record("""
      drill,1,1,C10
      drill,1,1,C01
      drill,1,2,C05
      drill,1,2,C07
      drill,1,3,C02
      drill,1,3,C03
      torch,1,1,C09
      torch,1,2,C14
      torch,2,1,C13
      torch,2,2,C12
      """)
    scene()
  })
}

test "a pack on hold is made again under a new number, and stays so only with --save"
    with scenarios {
  with_drills(() => {
    remade = """
      ORDERS
      Design  Layout  Ordered  Issued  Short
      drill   2s2p          2       2      0

      BATCHES, OLDEST FIRST
      Batch  Cells  Packed  Left over
      B9         8       7          1
      B10        2       1          1

      REPAIRS
      None.

      ASSEMBLY MAPS
      Pack drill-3 (2s2p)
      Group totals:     4990 to 4991 mAh, spread 1 (5 allowed)
      Cell capacities:  2480 to 2510 mAh, spread 30 (50 allowed)
      Cell resistances: 18.8 to 19.4 mOhm, spread 0.6 (3 allowed)
      Group  Total mAh  Cells
          1       4991  C03    C09
          2       4990  C01    C04

      PICKING ORDER
      Tray  Slot  Cell  Pack     Group
      T1    A1    C01   drill-3      2
      T1    A3    C03   drill-3      1
      T1    A4    C04   drill-3      2
      T1    A9    C09   drill-3      1

      LEFT OVER
      Cells  Reason
          1  quarantined
          1  capacity too low

      Tray  Slot  Cell  Batch   mAh  mOhm  Reason
      T1    A2    C02   B9     2520  19.2  quarantined
      T1    A10   C10   B10    2210  21.5  capacity too low
      """
    check_printout("{reading} --dismantle drill-1", 0, remade)
    check_printout(reading, 1, """
      ORDERS
      Design  Layout  Ordered  Issued  Short
      drill   2s2p          2       1      1

      BATCHES, OLDEST FIRST
      Batch  Cells  Packed  Left over
      B9         8       8          0
      B10        2       0          2

      REPAIRS
      drill-1 on hold

      ASSEMBLY MAPS
      None.

      PICKING ORDER
      None.

      LEFT OVER
      Cells  Reason
          1  not needed
          1  capacity too low

      Tray  Slot  Cell  Batch   mAh  mOhm  Reason
      T1    A9    C09   B10    2501  19.1  not needed
      T1    A10   C10   B10    2210  21.5  capacity too low
      """)

    check_printout("{reading} --dismantle drill-1 --save", 0, remade)
    check_printout(reading, 0, """
      ORDERS
      Design  Layout  Ordered  Issued  Short
      drill   2s2p          2       2      0

      BATCHES, OLDEST FIRST
      Batch  Cells  Packed  Left over
      B9         8       7          1
      B10        2       1          1

      REPAIRS
      None.

      ASSEMBLY MAPS
      None.

      PICKING ORDER
      None.

      LEFT OVER
      Cells  Reason
          1  quarantined
          1  capacity too low

      Tray  Slot  Cell  Batch   mAh  mOhm  Reason
      T1    A2    C02   B9     2520  19.2  quarantined
      T1    A10   C10   B10    2210  21.5  capacity too low
      """)
    check_refusal("{reading} --dismantle drill-1", "drill-1")
  })
}

test "a dismantled pack's cell repairs another pack" with scenarios {
  with_e_bikes(() => {
    check_printout(
      "{reading} --dismantle e-bike-3 --dismantle E-Bike-2 --dismantle e-bike-2",
      1,
      """
        ORDERS
        Design  Layout  Ordered  Issued  Short
        e-bike  2s1p          4       2      2

        BATCHES, OLDEST FIRST
        Batch  Cells  Packed  Left over
        B8         2       1          1
        B9         4       1          3
        B11        1       0          1

        REPAIRS
        e-bike-4 group 2: C06 out, C01 in

        ASSEMBLY MAPS
        Pack e-bike-4 (2s1p)
        Group totals:     2500 to 2503 mAh, spread 3 (10 allowed)
        Cell capacities:  2500 to 2503 mAh, spread 3 (20 allowed)
        Cell resistances: 19 to 19.3 mOhm, spread 0.3 (2 allowed)
        Group  Total mAh  Cells
            1       2503  C05
            2       2500  C01

        PICKING ORDER
        Tray  Slot  Cell  Pack      Group
        T1    A1    C01   e-bike-4      2

        LEFT OVER
        Cells  Reason
            3  quarantined
            2  too few similar cells left

        Tray  Slot  Cell  Batch   mAh  mOhm  Reason
        T1    A2    C02   B8     2504  19.1  quarantined
        T1    A3    C03   B9     2650    18  too few similar cells left
        T1    A4    C04   B9     2652  18.2  quarantined
        T1    A6    C06   B9     2506  19.2  quarantined
        T1    A7    C07   B11    2503  19.3  too few similar cells left
        """,
    )
  })
}

test "a dismantled pack's name isn't used again, though no pack was made in its stead"
    with scenarios {
  with_example(() => {
    write_file("packs.csv", one_torch)
    write_file("strict.csv", example_designs.replace(",25,", ",1,"))
    expect run_command("{saving.replace("designs", "strict")} --dismantle torch-1").exit_code == 1
    expect read_file("packs.csv") == "{record_headings}torch,1,,\n"

    expect run_command(saving).stdout.lines().filter(line => line.starts_with("Pack torch"))
      == ["Pack torch-2 (2s1p)", "Pack torch-3 (2s1p)"]
  })
}

test "a run that saves at the same time doesn't bring a dismantled pack back" with scenarios {
  with_example(() => {
    write_file("packs.csv", one_torch)
    scenarios.check_concurrent("{saving} --dismantle torch-1", saving, busy: ["changed"])
  })
}

test "an order is cut by dismantling the pack that's too many" with scenarios {
  with_torches_cut_to(1, () => {
    check_printout("{reading} --dismantle torch-2 --save", 0, """
      ORDERS
      Design  Layout  Ordered  Issued  Short
      drill   3s2p          1       1      0
      torch   2s1p          1       1      0

      BATCHES, OLDEST FIRST
      Batch  Cells  Packed  Left over
      B9         8       5          3
      B10        6       3          3

      REPAIRS
      None.

      ASSEMBLY MAPS
      None.

      PICKING ORDER
      None.

      LEFT OVER
      Cells  Reason
          3  not needed
          1  quarantined
          1  capacity too low
          1  resistance too high

      Tray  Slot  Cell  Batch   mAh  mOhm  Reason
      T1    A4    C04   B9     2501  18.4  quarantined
      T1    A10   C06   B9     2210  21.5  capacity too low
      T1    B2    C08   B9     2640  18.1  not needed
      T2    A3    C11   B10    2516    34  resistance too high
      T2    A4    C12   B10    2568  17.9  not needed
      T2    A5    C13   B10    2574  18.3  not needed
      """)
    expect read_file("packs.csv") is some(saved) and saved.ends_with("torch,1,2,C14\ntorch,2,,\n")
  })
}

test "an order that still has too many packs is refused, naming one that remains" with scenarios {
  with_torches_cut_to(
    0,
    () => check_refusal(
      "{reading} --dismantle torch-2 --save",
      "packs.csv: line 8: pack torch-1 is more than the quantity of 0 allows",
    ),
  )
}

test "the quantity is judged by the packs that remain after dismantling" (
  fates: [Fate; 4],
  quantity: UpToFive,
) with scenarios {
  var cells = "", record = "{record_headings}"
  var command = "{saving}", remaining = List<Int>()
  for at, fate in fates {
    number = at + 1
    if fate != :shipped {
      cells.add("c{at},{if fate == :held { 9 } else { 1 }},1,B,T,{at},no\n")
    }

    record.add(if fate == :dismantled { "pen,{number},,\n" } else { "pen,{number},1,c{at}\n" })
    if fate == :named { command.add(" --dismantle Pen-{number}") }
    if fate is not :dismantled | :named { remaining.push(number) }
  }

  with_machine(() => {
    write_cells(cells)
    write_designs("pen,{quantity},1,1,1,1,1,0,0,0\n")
    write_file("packs.csv", record)
    outcome = run_command(command)
    if remaining.get(quantity) is some(extra) {
      problem = "line {extra + 1}: pack pen-{extra} is more than the quantity of {quantity} allows"
      expect outcome == CommandResult { exit_code: 2, stderr: "cellmatch: packs.csv: {problem}\n" }
      expect read_file("packs.csv") == record
    } else {
      expect outcome.exit_code == if fates.has(:held) or quantity > fates.size { 1 } else { 0 }
    }
  })
}

test "--dismantle needs a record" with scenarios {
  with_drills(() => { check_refusal("{planning} --dismantle drill-1", "--record") })
}

test "a shipped pack is refused, and no other is dismantled" with scenarios {
  with_e_bikes(() => {
    check_refusal("{reading} --dismantle e-bike-2 --dismantle e-bike-1 --save", "e-bike-1")
  })
}

test "dismantling a pack doesn't excuse a mistake in the record" with scenarios {
  (rows, problem) = each(
    ("torch,2,1,C01\n", "line 4: pack torch-2 has too few cells in group 2"),
    ("torch,2,1,C01\ntorch,2,2,C14\n", "line 5: cell C14 is already on line 2"),
    (
      "torch,2,1,C01\ntorch,2,2,X\n",
      "line 5: pack torch-2 has some cells in the cell list, but not X",
    ),
    (
      "torch,2,1,C01\ntorch,2,2,C02\ntorch,3,1,X\ntorch,3,2,Y\ntorch,4,1,V\ntorch,4,2,W\n",
      "line 8: pack torch-4 is more than the quantity of 2 allows",
    ),
  )
  with_example(() => {
    write_file("packs.csv", one_torch + rows)
    expect run_command("{saving} --dismantle torch-2")
      == CommandResult { exit_code: 2, stderr: "cellmatch: packs.csv: {problem}\n" }
    expect read_file("packs.csv") == one_torch + rows
  })
}

test "a wrong name is reported before too many packs, which are named by their first row"
    with scenarios {
  with_machine(() => {
    write_cells("""
      C1,2500,20,B1,T1,A1,no
      C2,2500,20,B1,T1,A2,no
      C3,2500,20,B1,T1,A3,no
      C4,2500,20,B1,T1,A4,no
      C5,2500,20,B1,T1,A5,no
      C6,2500,20,B1,T1,A6,no
      """)
    write_designs("torch,1,2,1,2400,2700,25,20,2,10")
    write_record("""
      torch,1,1,C1
      Torch,9,2,C6
      torch,4,1,C3
      torch,1,2,C2
      torch,9,1,C5
      torch,4,2,C4
      """)
    check_refusal(
      "{saving} --dismantle torch-1",
      "packs.csv: line 3: pack torch-9 is more than the quantity of 1 allows",
    )
    check_refusal(
      "{saving} --dismantle torch-04",
      "can't dismantle torch-04: it isn't in the record",
    )
  })
}

test "too few numbers are the record's mistake, unless it's dismantling that leaves too few"
    with scenarios {
  with_machine(() => {
    write_cells("""
      C1,2500,20,B1,T1,A1,no
      C2,2500,20,B1,T1,A2,no
      C3,2500,20,B1,T1,A3,no
      C4,2500,20,B1,T1,A4,no
      C5,2500,20,B1,T1,A5,no
      C6,2500,20,B1,T1,A6,no
      """)
    write_designs("torch,2,2,1,2400,2700,25,20,2,10")
    write_record("""
      torch,1,1,C1
      torch,1,2,C2
      torch,9223372036854775807,1,C3
      torch,9223372036854775807,2,C4
      """)
    check_refusal(
      "{reading} --dismantle torch-1",
      "can't dismantle torch-1: that leaves too few numbers for new packs",
    )

    write_designs("torch,3,2,1,2400,2700,25,20,2,10")
    check_refusal(
      "{reading} --dismantle saw-1",
      "packs.csv: line 4: pack torch-9223372036854775807 leaves too few numbers for new packs",
    )
  })
}
