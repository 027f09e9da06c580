// An ordinary night, with the real main on a simulated machine.
import server/scenarios { read_file, run_command, start_command, write_file }
import ./airline {
  Behaviors, Script, cut_power_after, night, set_time, started, timeline, with_airline,
}
import ./history { Attempts, History }
import ./machine { command, morning, reason_for, set_demand }

with Attempts = History {}, Behaviors = Script {}

test "a night with time enough makes every figure fresh" with scenarios {
  with_airline("via,A B,100\ndirect,C,5", () => {
    result = night()
    expect result.exit_code == 0 and result.stdout == "3 fresh, 0 older, 0 missing\n"
    expect read_file("state/fares.csv") == """
      flight,group,fare,run,status,reason
      A,A,01.54,2027-01-01,fresh,
      B,A,01.54,2027-01-01,fresh,
      C,C,01.53,2027-01-01,fresh,

      """
  })
}

test "the deadline stops the work, and a half-done group keeps its older figures" with scenarios {
  with_airline("via,A B,100", () => {
    expect night(1).exit_code == 0
    expect night(2, "05:00:15").exit_code == 1
    expect morning() == "A:older:01 B:older:01"
    expect reason_for("A") == "the deadline came with 1 of 2 flights done"
  })
}

test "several flights are calculated at once" with scenarios {
  with_airline("via,A B C D,100", () => { expect night(1, "05:00:25", "--jobs 2").exit_code == 0 })
}

test "a flight starts as soon as one of the jobs is free, and no sooner" with scenarios {
  with_airline("via,A B C D E,100", () => {
    for (flights, time) in [("A", 2s), ("B", 5s), ("C", 4s), ("D E", 3s)] {
      set_time(flights, time)
    }

    (jobs, expected) =
      each((1, "A@0 B@2 C@7 D@11 E@14"), (2, "A@0 B@0 C@2 D@5 E@6"), (3, "A@0 B@0 C@0 D@2 E@4"))
    expect night(options: "--jobs {jobs}").exit_code == 0 and timeline() == expected
  })
}

test "a restart calculates only the flights whose inputs have changed" with scenarios {
  with_airline("via,A B,100\ndirect,B,5\nother,C,1", () => {
    expect night().exit_code == 0 and night().exit_code == 0 and started() == "A B C"
    set_demand("direct,1\n")
    expect night().exit_code == 0 and started() == "A B C B"
    write_file("calc", "version 2")
    expect night().exit_code == 0 and started() == "A B C B A B C"
  })
}

test "last night's partial work isn't combined with tonight's" with scenarios {
  with_airline("via,A B,100", () => {
    expect night(1, "05:00:15").exit_code == 1 and night(2).exit_code == 0
    expect morning() == "A:fresh:02 B:fresh:02"
  })
}

test "the deadline follows the wall clock when that is set forward" with scenarios {
  with_airline("via,A B,100", () => {
    process = start_command(command())
    scenarios.wait(2s)
    scenarios.move_clock(2h)
    expect process.wait_for_exit(2s) == 1 and started() == "A"
  })
}

test "a restart after the deadline only publishes" with scenarios {
  with_airline("via,A B,100", () => {
    cut_power_after(15s)
    scenarios.wait(2h)
    expect run_command(command()).exit_code == 1 and started() == "A B"
    expect reason_for("A").starts_with("the deadline came with 1 of 2 flights done")
  })
}
