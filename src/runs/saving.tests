// Runs that save the record, including those that fail or run at the same time.
import server/scenarios { read_file, run_command, write_file }
import ./machine { example_designs, planning, reading, record_headings, saving, with_example }

test "only --save changes the record, and it needs one" with scenarios {
  with_example(() => {
    expect run_command(reading).exit_code == 0
    outcome = run_command("{planning} --save")
    expect outcome.exit_code == 2 and outcome.stdout.is_empty()
    expect outcome.stderr.contains("--save needs --record")
    expect read_file("packs.csv") == record_headings

    expect run_command("{planning} --record new.csv --save").exit_code == 2
    expect read_file("new.csv") is none
  })
}

test "a save that fails exits with 3, and leaves the old record" with scenarios {
  with_example(() => {
    scenarios.set_disk_fault(:full)
    outcome = run_command(saving)
    expect outcome.exit_code == 3 and outcome.stderr.contains("don't use this plan: packs.csv")
    expect read_file("packs.csv") == record_headings
  })
}

test "whatever fails, the record is the old one or the new one" with scenarios {
  with_example(() => scenarios.check_all_or_nothing(saving))
}

test "of two runs that save at once, neither loses the other's packs" with scenarios {
  with_example(() => {
    write_file("fewer.csv", example_designs.replace("drill,1", "drill,0"))
    scenarios.check_concurrent(saving, saving.replace("designs", each("designs", "fewer")), busy: [
      "changed",
    ])
  })
}
