// Which groups the plan finishes in the time that it has, on a simulated machine.
import server/scenarios { run_command, start_command }
import ./airline {
  Behaviors, Script, night, numbered, set_crashes, set_time, started, with_airline,
}
import ./history { Attempts, History }
import ./machine { command, go_to, morning }

with Attempts = History {}, Behaviors = Script {}

test "after a restart, the plan suits the time that's left" with scenarios {
  with_airline("hub,A B C D,1000\nspoke,E,10", () => {
    expect night(1).exit_code == 0
    go_to(2)
    _ = start_command(command(2, "05:01:00"))
    scenarios.wait(15s)
    scenarios.power_loss()

    // The hub went first, and has 30 s of work left. The outage decides whether that still fits.
    (outage, expected) = each(
      (10s, "A:fresh:02 B:fresh:02 C:fresh:02 D:fresh:02 E:older:01"),
      (30s, "A:older:01 B:older:01 C:older:01 D:older:01 E:fresh:02"),
    )
    scenarios.wait(outage)
    expect run_command(command(2, "05:01:00")).exit_code == 1
    expect morning() == expected
  })
}

test "the plan knows that flights which went down together will run one at a time" with scenarios {
  with_airline("hub,A B C D,1000\nspoke,E,10", () => {
    set_time("A B C D E", 9s)
    expect night(1).exit_code == 0
    go_to(2)
    restart = command(2, "05:00:24", "--jobs 4")
    _ = start_command(restart)
    scenarios.wait(5s)
    scenarios.power_loss()

    // The hub now needs 36 s, so the time that's left should go to the spoke.
    expect run_command(restart).exit_code == 1
    expect morning() == "A:older:01 B:older:01 C:older:01 D:older:01 E:fresh:02"
  })
}

test "the plan gives up on a group whose crashed flight can't be retried in time" with scenarios {
  with_airline("hub,Y Z,1000\nspoke,E,10", () => {
    set_time("Y Z", 4s)
    set_time("E", 9s)
    set_crashes("Y", :next_time)
    expect night(1).exit_code == 0
    set_crashes("Y", :next_time)  // It will then wait for 30 s.
    expect night(2, "05:00:15").exit_code == 1
    expect morning() == "E:fresh:02 Y:older:01 Z:older:01"
  })
}

test "a hub that barely fits goes ahead of far smaller groups, in case it's slower" with scenarios {
  hub = numbered("H", 32)
  pairs = List.filled_by(7, i => Text("pair{i},P{i} Q{i},6000"))
  flights = "{hub} {numbered("P", 7)} {numbered("Q", 7)}"
  with_airline("hub,{hub},288000\n{pairs.join("\n")}", () => {
    set_time(flights, 1s)
    expect night(1).exit_code == 0
    set_time(flights, 1050ms)

    // Starting and saving flights takes time too, which leaves two pairs time to finish.
    expect night(2, "05:00:10.7", "--jobs 4").stdout == "36 fresh, 10 older, 0 missing\n"
    expect morning().starts_with("H0:fresh:02")
  })
}

test "the plan judges what fits by whole flights" with scenarios {
  (time, revenue, until, expected) = each(
    (2s, 1600, "05:00:09", "5 fresh, 0 older, 0 missing\n"),
    (4s, 2000, "05:00:07", "2 fresh, 3 older, 0 missing\n"),
  )
  with_airline("hub,A B C,9000\nx,P,{revenue}\ny,Q,{revenue}", () => {
    set_time("A B C", 4s)
    set_time("P Q", time)
    expect night(1).exit_code == 0 and night(2, until, "--jobs 2").stdout == expected
  })
}

test "with plenty of time, a small group with a better rate still goes before the hub"
    with scenarios {
  with_airline("hub,A B C,9000\nsmall,Z,4000", () => {
    set_time("A B C Z", 1s)
    expect night().exit_code == 0 and started() == "Z A B C"
  })
}

test "the plan counts the time of all of the jobs" with scenarios {
  with_airline("hub,A B C D,1000\nspoke,E,10", () => {
    expect night(1).exit_code == 0 and night(2, "05:00:25", "--jobs 2").exit_code == 1
    expect morning() == "A:fresh:02 B:fresh:02 C:fresh:02 D:fresh:02 E:older:01"
  })
}

test "the plan counts the time that a running flight has already had" with scenarios {
  with_airline("hub,L A B C D E F,1000\nspoke,Z,10", () => {
    set_time("L", 1m)
    expect night(1).exit_code == 0

    // L needs nearly all of the time, so the hub only fits while its progress is counted.
    expect night(2, "05:01:05", "--jobs 2").exit_code == 1
    expect morning().ends_with("L:fresh:02 Z:older:01")
  })
}

test "the plan remembers how long a flight had run when it was stopped" with scenarios {
  with_airline("first,A,100\nsecond,B,5", () => {
    set_time("B", 1s)
    expect night(1, "05:00:08").exit_code == 1 and night(2, "05:00:05").exit_code == 1
    expect started() == "A B A"
  })
}

test "the plan is made again when time runs short, though nothing has crashed" with scenarios {
  with_airline("hub,A B C D,1000\nspoke,E,10", () => {
    set_time("A B C D E", 9s)
    expect night(1).exit_code == 0
    go_to(2)
    Attempts.clear()
    process = start_command(command(2, "05:01:00"))
    scenarios.wait(2s)
    scenarios.move_clock(30s)
    expect process.wait_for_exit(1m) == 1 and started() == "A B E C"
  })
}
