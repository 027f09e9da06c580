// Stale groups and those named with --first, which go ahead of others, on a simulated machine.
import server/scenarios { start_command }
import ./airline {
  Behaviors, Script, night, numbered, set_crashes, set_time, started, timeline, with_airline,
}
import ./history { Attempts, History }
import ./machine { command, morning, set_itineraries }

with Attempts = History {}, Behaviors = Script {}

test "a small group is passed over until it's stale, and then goes before the rich one"
    with scenarios {
  with_airline("rich,A,1000000\npoor,B,0", () => {
    expect night(1).exit_code == 0
    for day in [2, 3] { expect night(day, "05:00:15").exit_code == 1 }
    expect morning() == "A:fresh:03 B:older:01"
    expect night(4, "05:00:15").exit_code == 1
    expect morning() == "A:older:03 B:fresh:04"
  })
}

test "a named group is fresh after a short night, though it earns nothing" with scenarios {
  with_airline("rich,A,1000000\nsale,B C,0", () => {
    expect night(1).exit_code == 0
    result = night(2, "05:00:25", "--first C")
    expect result.exit_code == 1 and result.stdout == "2 fresh, 1 older, 0 missing\n"
    expect morning() == "A:older:01 B:fresh:02 C:fresh:02"
  })
}

test "a named group that's too long is attempted anyway, until another is stale" with scenarios {
  with_airline("rich,A,1000000\nsale,L,0", () => {
    set_time("L", 1m)
    expect night(1).exit_code == 0
    Attempts.clear()
    expect night(3, "05:00:15", "--first L").exit_code == 1 and started() == "L"

    // With more time L is finished, so only A is stale on the next night.
    expect night(3, "05:01:05", "--first L").exit_code == 1 and morning() == "A:older:01 L:fresh:03"
    Attempts.clear()
    expect night(4, "05:00:15", "--first L").exit_code == 1 and started() == "A L"
  })
}

test "others go on while a named flight waits for a retry, and then it's next" with scenarios {
  with_airline("rich,A B C,1000\nsale,Y,0", () => {
    set_time("A B C", 4s)
    set_time("Y", 1s)
    set_crashes("Y", :next_time)
    expect night(options: "--first Y --retry-after 6s").exit_code == 0
    expect timeline() == "Y@0 A@1 B@5 Y@9 C@10"
  })
}

test "a restart may add, change or drop a name, and no result is calculated again" with scenarios {
  with_airline("rich,A B,1000\nsome,C D,10\nsale,E F,0", () => {
    for options in ["", "--first F", "--first D"] {
      _ = start_command(command(options: options))
      scenarios.wait(15s)
      scenarios.power_loss()
    }

    expect night().exit_code == 0 and started() == "A B E F C D B D F"
    expect night(options: "--first A").exit_code == 0 and started() == "A B E F C D B D F"
  })
}

test "a name that's in no itinerary gets one line, and the night goes on" with scenarios {
  with_airline("rich,A,100\nsale,B,0", () => {
    result = night(options: "--first Z9 --first a --first B --first Z9 --first=A,B --first=")
    expect result.exit_code == 0 and result.stdout == "2 fresh, 0 older, 0 missing\n"
    expect started() == "B A"
    expect result.stderr.lines().filter(line => line.cut(':').0 is not "plan" | "journal") == [
      "--first Z9 is ignored, since it's in no itinerary",
      "--first a is ignored, since it's in no itinerary",
      `--first "A,B" is ignored, since it's in no itinerary`,
      `--first "" is ignored, since it's in no itinerary`,
    ]
  })
}

test "a stale flight that can't finish leaves the hub the time that it can't use" with scenarios {
  (hub, small) = (numbered("H", 8), numbered("S", 2))
  others = "hub,{hub},8000\nsmall,{small},2200"
  with_airline(others, () => {
    set_time("{hub} {small}", 1s)
    set_time("L", 1m)
    set_time("X", 0s)
    set_crashes("X", :every_time)
    expect night(1).exit_code == 0

    // L is too long for tonight, and X crashes at once, and then has to wait for 30 s.
    (stale, until, jobs) = each(("L", "05:00:08.8", 2), ("X", "05:00:08.7", 1))
    set_itineraries("{others}\nnew,{stale},1")
    if stale == "L" { expect night(2, "05:00:12").exit_code == 1 }
    Attempts.clear()
    expect night(2, until, "--jobs {jobs}").stdout == "8 fresh, 2 older, 1 missing\n"
    expect started().starts_with(stale)
  })
}
