// Power cuts, a failing disk or system, and files that change during a run, on a simulated machine.
import io
import server/scenarios { main_host, run_command, start_command, write_file }
import ./airline {
  Behaviors, Script, cut_power_after, night, set_crashes, set_time, started, with_airline,
}
import ./history { Attempts, History }
import ./machine { command, go_to, morning, reason_for, report }

with Attempts = History {}, Behaviors = Script {}

test "a power failure loses only the flight that was being calculated" with scenarios {
  with_airline("via,A B C,100", () => {
    cut_power_after(25s)
    expect night().exit_code == 0 and started() == "A B C C"
  })
}

test "the report has the finished groups even if nothing restarts the program" with scenarios {
  with_airline("first,A,100\nvia,B C,5", () => {
    cut_power_after(25s)
    expect morning() == "A:fresh:01 B:missing: C:missing:"
    expect reason_for("B").starts_with("the run hasn't finished with 1 of 2 flights done")
  })
}

test "a report that couldn't be written is tried again, though no result has come since"
    with scenarios {
  with_airline("direct,L,5", () => {
    set_time("L", 1m)
    write_file("state/fares.csv/in the way", "")
    _ = start_command(command())
    scenarios.wait(5s)
    main_host().run_function(() => io.remove_tree("state/fares.csv") catch e { panic("{e}") })
    scenarios.wait(10s)
    expect morning() == "L:missing:"
  })
}

test "a flight isn't blamed when the disk fails to save its result" with scenarios {
  with_airline("direct,A,5", () => {
    program = start_command(command())
    scenarios.wait(5s)
    main_host().edit_disk(disk => disk.failing_syncs = 1)
    expect program.wait_for_exit(1m) == 3
    expect night(options: "--max-crashes 1").exit_code == 0 and started() == "A A"
  })
}

test "whichever one write fails, no flight is blamed for it" with scenarios {
  (jobs, writes_before) = (each(1, 2), each(0..=80))
  with_airline("via,A B,100\ndirect,Y,5", () => {
    set_time("A Y", 1s)
    set_time("B", 2s)
    set_crashes("Y", :next_time)
    options = "--jobs {jobs} --retry-after 0s"
    main_host().edit_disk(disk => disk.failing_changes = [writes_before])
    expect run_command(command(options: options)).exit_code is 0 | 3

    // The last choice is past the night's last write, so each of them has had its turn.
    main_host().edit_disk(disk => expect writes_before < 80 or not disk.failing_changes.is_empty())
    main_host().edit_disk(disk => disk.failing_changes = [])

    // With no time to work, a restart only reads the journal and says who was set aside.
    _ = night(1, "05:00:00", "--max-crashes 1")
    expect report().all(row => not row.reason.contains("went down with it"))
  })
}

test "a damaged journal is reported, and the report is left alone" with scenarios {
  with_airline("via,A B,100", () => {
    expect night(1).exit_code == 0
    for file in ["state/journal.0", "state/journal.1"] { write_file(file, "garbage".repeat(999)) }
    expect night(2).exit_code == 3 and morning() == "A:fresh:01 B:fresh:01"
  })
}

test "a system that's briefly out of processes doesn't refuse the night" with scenarios {
  with_airline("via,A B,100", () => {
    result = simulate(replay: "error(Exec.spawn, 2, failed(busy))", () => night())
    expect result.exit_code == 3 and morning() == "A:missing: B:missing:"
    expect night(options: "--max-crashes 1").exit_code == 0 and started() == "A B"
  })
}

test "a result from a command that changed meanwhile isn't saved" with scenarios {
  with_airline("via,A B,100", () => {
    process = start_command(command())
    scenarios.wait(15s)
    write_file("calc", "a bad release")
    expect process.wait_for_exit(1m) == 3 and morning() == "A:missing: B:missing:"
    expect process.stderr().contains("changed during the run")

    write_file("calc", "version 1")
    expect night(options: "--max-crashes 1").exit_code == 0 and started() == "A B B"
  })
}

test "a file that leaves an input folder during a start is a change, and no refusal"
    with scenarios {
  with_airline("direct,A,5", () => {
    set_time("A", 1s)
    for file in ["model/a/first", "model/b", "table"] { write_file(file, "10") }
    options = "--input table --input model"

    // This holds the start once model/b has been listed, or else once it has been looked up too.
    scenarios.set_disk_fault(:stalled(each("model/a", "table")))
    program = start_command(command(options: options))
    scenarios.wait(1s)
    scenarios.remove_file("model/b")
    scenarios.set_disk_fault(:ok)
    expect program.wait_for_exit(1m) == 3 and program.stderr().contains("changed")
    expect night(options: options).exit_code == 0
  })
}

test "whatever fails, a group changes as a whole, and a restart finishes the night" with scenarios {
  set_time_limit(120s)
  with_airline("via,A B,100\ndirect,C,5", () => {
    expect night(1).exit_code == 0
    go_to(2)
    _ = simulate(() => run_command(command(2)))

    published = morning()
    figures = report().map(row => (row.fare, row.run, row.status))
    expect figures.size == 3 and figures[0] == figures[1]

    // What was published as fresh is safe from a power failure, so it's not calculated again.
    scenarios.power_loss()
    starts_of_a = started().count("A")
    expect night(2, options: "--max-crashes 99").exit_code == 0
    expect morning() == "A:fresh:02 B:fresh:02 C:fresh:02"
    if published.contains("A:fresh:02") { expect started().count("A") == starts_of_a }
  })
}
