// Flights that crash, or that go down with the whole program, on a simulated machine.
import server/scenarios { start_command, write_file }
import ./airline {
  Behaviors, Script, cut_power_after, night, numbered, set_crashes, set_time, started, timeline,
  with_airline,
}
import ./history { Attempts, History }
import ./machine { command, go_to, morning, reason_for, set_itineraries }

with Attempts = History {}, Behaviors = Script {}

test "a flight that keeps crashing is set aside, and only its own group suffers" with scenarios {
  with_airline("via,A X,100\ndirect,C,5", () => {
    set_crashes("X", :every_time)
    expect night().exit_code == 1 and started().count("X") == 3
    expect morning() == "A:missing: C:fresh:01 X:missing:"
    expect reason_for("A")
      == "X was set aside after 3 crashes (it exited with code 7); it has no older figure"

    // A restart remembers that, but new inputs or a new night give it another chance.
    expect night().exit_code == 1 and started().count("X") == 3
    write_file("calc", "version 2")
    expect night().exit_code == 1 and started().count("X") == 6
    expect night(2).exit_code == 1 and started().count("X") == 9
  })
}

test "a flight that crashed is tried again after a pause, while others go on" with scenarios {
  with_airline("first,Y,100\nsecond,Z,5", () => {
    set_crashes("Y", :next_time)
    expect night().exit_code == 0 and started() == "Y Z Y"
  })
}

// In this test and the next two, the crash comes well before the plan that's made every 10 s
// anyway.
test "a crash of the last flight doesn't end the night" with scenarios {
  with_airline("direct,Y,5", () => {
    set_time("Y", 1s)
    set_crashes("Y", :next_time)
    expect night(options: "--retry-after 2s").exit_code == 0 and timeline() == "Y@0 Y@3"
  })
}

test "once a flight is set aside, no more of its group is started" with scenarios {
  with_airline("via,X Z,100\ndirect,C,5", () => {
    set_time("C X Z", 1s)
    set_crashes("X", :every_time)
    expect night(options: "--max-crashes 1").exit_code == 1 and timeline() == "X@0 C@1"
  })
}

test "after a flight crashes, the plan suits the time that's left" with scenarios {
  with_airline("hub,Y Z,1000\nspoke,E,10", () => {
    set_time("E Y Z", 4s)
    set_crashes("Y", :next_time)
    expect night(1).exit_code == 0
    Attempts.clear()
    set_crashes("Y", :next_time)

    // The hub goes first, until its crash leaves too little time for it.
    expect night(2, "05:00:10", "--retry-after 0s").exit_code == 1
    expect timeline() == "Y@0 E@4 Y@8"
    expect morning() == "E:fresh:02 Y:older:01 Z:older:01"
  })
}

test "a calculation that takes too long counts as a crash" with scenarios {
  with_airline("direct,A,5", () => {
    expect night(options: "--timeout 5s --max-crashes 1").exit_code == 1
    expect reason_for("A").starts_with("A was set aside after 1 crash (it took too long)")
  })
}

test "a flight that the deadline stopped isn't blamed" with scenarios {
  with_airline("direct,A,5", () => {
    expect night(1, "05:00:05").exit_code == 1
    expect night(options: "--max-crashes 1").exit_code == 0
  })
}

test "a flight that keeps bringing the machine down is set aside" with scenarios {
  with_airline("first,A,100\nsecond,B,5", () => {
    for _ in 0..3 { cut_power_after(5s) }
    expect night().exit_code == 1 and started() == "A A A B"
    expect reason_for("A").contains("after 3 crashes (the whole run went down with it)")
  })
}

test "flights that went down together are tried alone, and only the culprit is blamed"
    with scenarios {
  with_airline("first,A,100\nsecond,B,50\nthird,C,5", () => {
    options = "--jobs 2 --max-crashes 1"
    cut_power_after(5s, options)
    cut_power_after(5s, options)
    expect started().count("A") == 2 and started().count("B") == 1
    expect night(options: options).exit_code == 1
    expect morning() == "A:missing: B:fresh:01 C:fresh:01"
  })
}

test "nothing starts beside a killed flight, and the others still share the jobs" with scenarios {
  with_airline("first,A,100\nsecond,B,50\nthird,C D,5", () => {
    cut_power_after(5s, "--jobs 2")
    Attempts.clear()
    expect night(options: "--jobs 2").exit_code == 0 and timeline() == "A@0 B@10 C@20 D@20"
  })
}

test "a killed flight goes first if it may, and otherwise waits for the running flights to end"
    with scenarios {
  with_airline("first,A,100\nsecond,B,50", () => {
    cut_power_after(5s, "--jobs 2")
    Attempts.clear()
    set_itineraries("first,A,100\nsecond,B,50\nnew,C,900")
    (first, expected) = each(("--first C", "C@0 A@10 B@20"), ("", "A@0 B@10 C@20"))
    expect night(options: "--jobs 2 {first}").exit_code == 0 and timeline() == expected
  })
}

test "after a kill, no jobs stand idle behind a long flight" with scenarios {
  hub = numbered("H", 18)
  killed = "s1,P,400\ns2,Q,400\ns3,R,400\ns4,S,400"
  with_airline("{killed}\nlong,M,2400\nhub,{hub},1700", () => {
    set_time("P Q R S {hub}", 1s)
    set_time("M", 8s)
    expect night(1).exit_code == 0
    go_to(2)
    _ = start_command(command(2, options: "--jobs 4"))
    scenarios.wait(500ms)
    scenarios.kill()
    expect started().last_bytes(7).words().list().sorted() == ["P", "Q", "R", "S"]

    // The killed flights need 4 s, and all the others 8 s side by side.
    Attempts.clear()
    (until, first) = (each("05:00:14.5", "06:00:00"), each("", "--first M"))
    expect night(2, until, "--jobs 4 {first}").exit_code == 0
    expect machine.now() - Attempts.list()[0].began < 12500ms
  })
}

test "after a kill, a flight that hangs costs only the flights that have to wait for it"
    with scenarios {
  with_airline("a,A,400\nb,B,400\nl,L,300\nc,C,1\nd,D,1\ne,E,1", () => {
    set_time("A B C D E", 1s)
    set_time("L", 1m)
    cut_power_after(500ms, "--jobs 2")
    Attempts.clear()
    (first, expected) = each(("", "A@0 B@1 L@2 C@2 D@3 E@4"), ("--first L", "L@0 C@0 D@1 E@2"))
    expect night(1, "05:00:10", "--jobs 2 {first}").exit_code == 1 and timeline() == expected
  })
}
