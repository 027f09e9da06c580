// These tests run the real main on a simulated machine.
import file_details
import sim
import tasks
import unix
import server/scenarios {
  CommandResult, main_host, read_file, run_command, start_command, write_file,
}
import ./airline {
  Behaviors, Script, cut_power_after, night, numbered, set_crashes, set_time, started, timeline,
  trap_term, with_airline,
}
import ./history { Attempts, Given, History, begin_attempt }
import ./machine {
  command, go_to, morning, own_flight, own_run, reason_for, report, set_demand, set_itineraries,
  with_machine,
}

with Attempts = History {}, Behaviors = Script {}

test "a night with time enough makes every figure fresh" with scenarios {
  with_airline("via,A B,100\ndirect,C,5", () => {
    result = night()
    expect result.exit_code == 0 and result.stdout == "3 fresh, 0 older, 0 missing\n"
    expect read_file("state/fares.csv") == """
      flight,group,fare,run,status,reason
      A,A,01.54,2027-01-01,fresh,
      B,A,01.54,2027-01-01,fresh,
      C,C,01.53,2027-01-01,fresh,

      """
  })
}

test "the deadline stops the work, and a half-done group keeps its older figures" with scenarios {
  with_airline("via,A B,100", () => {
    expect night(1).exit_code == 0
    expect night(2, "05:00:15").exit_code == 1
    expect morning() == "A:older:01 B:older:01"
    expect reason_for("A") == "the deadline came with 1 of 2 flights done"
  })
}

test "several flights are calculated at once" with scenarios {
  with_airline("via,A B C D,100", () => { expect night(1, "05:00:25", "--jobs 2").exit_code == 0 })
}

test "a flight starts as soon as one of the jobs is free, and no sooner" with scenarios {
  with_airline("via,A B C D E,100", () => {
    for (flights, time) in [("A", 2s), ("B", 5s), ("C", 4s), ("D E", 3s)] {
      set_time(flights, time)
    }

    (jobs, expected) =
      each((1, "A@0 B@2 C@7 D@11 E@14"), (2, "A@0 B@0 C@2 D@5 E@6"), (3, "A@0 B@0 C@0 D@2 E@4"))
    expect night(options: "--jobs {jobs}").exit_code == 0 and timeline() == expected
  })
}

test "a restart calculates only the flights whose inputs have changed" with scenarios {
  with_airline("via,A B,100\ndirect,B,5\nother,C,1", () => {
    expect night().exit_code == 0 and night().exit_code == 0 and started() == "A B C"
    set_demand("direct,1\n")
    expect night().exit_code == 0 and started() == "A B C B"
    write_file("calc", "version 2")
    expect night().exit_code == 0 and started() == "A B C B A B C"
  })
}

test "last night's partial work isn't combined with tonight's" with scenarios {
  with_airline("via,A B,100", () => {
    expect night(1, "05:00:15").exit_code == 1 and night(2).exit_code == 0
    expect morning() == "A:fresh:02 B:fresh:02"
  })
}

fn refused(message: Str) -> CommandResult {
  CommandResult { exit_code: 2, stderr: "fresh-fares: {message}\n" }
}

test "bad input is refused, and leaves the report alone" with scenarios {
  with_airline("via,A B,100", () => {
    expect night(2).exit_code == 0
    expect run_command(command(1))
      == refused("the run for 2027-01-01 is over, and the one for 2027-01-02 has begun")
    expect run_command(command(2).replace("./calc", "./other"))
      == refused("can't run ./other: there's no such program")
    expect night(2, options: "--input model") == refused("model: no such file or folder")
    expect run_command(command(2).replace("state", "trips")) == refused("trips: it isn't a folder")
    expect night(2, "six").exit_code == 2 and night(2, options: "--jobs 0").exit_code == 2
    set_demand("other,1\n")
    expect night(2) == refused("demand: line 2: there's no itinerary named other")
    expect morning() == "A:fresh:02 B:fresh:02"
  })
}

// Just opening the journal changes its bytes, so this compares what it holds.
fn report_and_ledger() -> (Text?, ledger.Ledger) {
  (read_file("state/fares.csv"), machine.saved_ledger())
}

test "a run is refused as soon as it's over, if a later one has begun" with scenarios {
  with_airline("via,A B,100", () => {
    go_to(10)
    expect run_command(command(11)).exit_code == 0
    before = report_and_ledger()

    // The clock stands at the deadline, or a second after it.
    go_to(10)
    scenarios.move_clock(1h + each(0s, 1s))
    expect run_command(command(10))
      == refused("the run for 2027-01-10 is over, and the one for 2027-01-11 has begun")
    expect report_and_ledger() == before
    expect run_command(command(11)).exit_code == 0 and started() == "A B"
  })
}

test "a run with a second to go isn't refused, though a later one has begun" with scenarios {
  with_airline("via,A B,100", () => {
    expect night(11).exit_code == 0 and night(10, "05:00:01").exit_code == 1
  })
}

test "a run that's over is compared only with the run that began last" with scenarios {
  with_airline("direct,A,5", () => {
    for day in 14..=16 { expect night(day).exit_code == 0 }
    expect night(9, "05:00:05").exit_code == 1
    go_to(16)
    expect run_command(command(15)).exit_code == 1 and morning() == "A:older:14"
  })
}

test "the report can't also be an input, under any name" with scenarios {
  with_airline("direct,A,5", () => {
    contents = "itinerary,flights,revenue,change\ndirect,A,5,0\n"
    write_file("state/fares.csv", contents)
    name = "./state/fares.csv"
    line = each(
      command().replace("trips", name),
      command().replace("--demand demand", "--demand {name}"),
      command(options: "--input {name}"),
      "{command()} {name}",
    )
    expect run_command(line) == refused("{name} is an input, and the report would replace it")
    expect read_file("state/fares.csv") == contents
  })
}

test "an input folder can't be or hold --folder, under any name" with scenarios {
  with_airline("direct,A,5", () => {
    for file in ["model/sub/rate", "outside/rate"] { write_file(file, "10") }
    main_host().run_function(() => {
      for (target, link) in [("../outside", "model/out"), ("model/sub", "shortcut")] {
        file_details.make_symlink(system.any_path(target), system.any_path(link)) catch e {
          panic("{e}")
        }
      }
    })

    (folder, holder) = each(
      ("model", "model"),
      ("model/state", "model"),
      ("./outside/../model/sub/new/state", "model"),
      ("shortcut/state", "model"),
      ("outside", "model/out"),
      ("outside/state", "model/out"),
    )
    expect run_command(command(options: "--input model").replace("state", folder))
      == refused("{holder} is an input, and --folder can't be in it")

    // Making --folder would have changed the input.
    main_host().edit_disk(disk => {
      expect not ["model/state", "model/sub/new", "outside/state"].any(made => disk.is_folder(made))
    })
  })
}

test "an input folder may be in --folder, or have a name that --folder's begins with"
    with scenarios {
  with_airline("direct,A,5", () => {
    input = each("state/model", "stat")
    write_file("{input}/rate", "10")
    expect night(options: "--input {input}").exit_code == 0
  })
}

test "a run is named by the date that's written in its deadline, and not by UTC's" with scenarios {
  with_airline("direct,A,5", () => {
    expect run_command(command(2, "06:00:00").replace("Z", "+13:00")).exit_code == 0
    expect morning() == "A:fresh:02"
  })
}

test "a deadline that was mistyped as a later one doesn't keep tonight's run out" with scenarios {
  with_airline("direct,A,5", () => {
    expect run_command(command(20)).exit_code == 0
    expect night(1, "05:00:05").exit_code == 1 and morning() == "A:missing:"
    expect night(1).exit_code == 0 and morning() == "A:fresh:01"
  })
}

test "a mistyped run's figures aren't taken for those of the real run of that date" with scenarios {
  with_airline("first,A,100\nsecond,B,5", () => {
    expect run_command(command(3)).exit_code == 0
    expect night(1).exit_code == 0 and night(2).exit_code == 0
    expect night(3, "05:00:15").exit_code == 1 and morning() == "A:fresh:03 B:older:02"

    set_itineraries("via,A B,100")
    expect night(4, "05:00:05").exit_code == 1 and morning() == "A:older:02 B:older:02"
  })
}

test "one start with a date that's too early costs no figures" with scenarios {
  with_airline("via,A B,100\ndirect,C,5", () => {
    for day in 10..=16 { expect night(day).exit_code == 0 }
    expect night(9, "05:00:05").exit_code == 1 and morning() == "A:missing: B:missing: C:missing:"
    scenarios.power_loss()
    expect night(17, "05:00:05").exit_code == 1 and morning() == "A:older:16 B:older:16 C:older:16"
  })
}

test "a later date's figures aren't used, even if the start of the run can't be saved"
    with scenarios {
  with_airline("direct,A,5", () => {
    expect night(1).exit_code == 0 and night(3).exit_code == 0
    writes_before = each(0..=40)
    scenarios.remove_file("state/fares.csv")
    main_host().edit_disk(disk => disk.failing_changes = [writes_before])
    _ = night(2, "05:00:05")
    expect morning() is "" | "A:older:01"
  })
}

test "of two copies that start together, one works and the other gives way" with scenarios {
  with_airline("via,A B,100", () => {
    results = simulate(only: [], () => tasks.map_index(2, _ => run_command(command())))
    expect results.has(refused("another run is using state"))
    expect started() == "A B" and morning() == "A:fresh:01 B:fresh:01"
  })
}

test "a flight that keeps crashing is set aside, and only its own group suffers" with scenarios {
  with_airline("via,A X,100\ndirect,C,5", () => {
    set_crashes("X", :every_time)
    expect night().exit_code == 1 and started().count("X") == 3
    expect morning() == "A:missing: C:fresh:01 X:missing:"
    expect reason_for("A")
      == "X was set aside after 3 crashes (it exited with code 7); it has no older figure"

    // A restart remembers that, but new inputs or a new night give it another chance.
    expect night().exit_code == 1 and started().count("X") == 3
    write_file("calc", "version 2")
    expect night().exit_code == 1 and started().count("X") == 6
    expect night(2).exit_code == 1 and started().count("X") == 9
  })
}

test "a flight that crashed is tried again after a pause, while others go on" with scenarios {
  with_airline("first,Y,100\nsecond,Z,5", () => {
    set_crashes("Y", :next_time)
    expect night().exit_code == 0 and started() == "Y Z Y"
  })
}

// The next three crashes come well before the plan that's made every 10 s anyway.
test "a crash of the last flight doesn't end the night" with scenarios {
  with_airline("direct,Y,5", () => {
    set_time("Y", 1s)
    set_crashes("Y", :next_time)
    expect night(options: "--retry-after 2s").exit_code == 0 and timeline() == "Y@0 Y@3"
  })
}

test "once a flight is set aside, no more of its group is started" with scenarios {
  with_airline("via,X Z,100\ndirect,C,5", () => {
    set_time("C X Z", 1s)
    set_crashes("X", :every_time)
    expect night(options: "--max-crashes 1").exit_code == 1 and timeline() == "X@0 C@1"
  })
}

test "after a flight crashes, the plan suits the time that's left" with scenarios {
  with_airline("hub,Y Z,1000\nspoke,E,10", () => {
    set_time("E Y Z", 4s)
    set_crashes("Y", :next_time)
    expect night(1).exit_code == 0
    Attempts.clear()
    set_crashes("Y", :next_time)

    // The hub goes first, until its crash leaves too little time for it.
    expect night(2, "05:00:10", "--retry-after 0s").exit_code == 1
    expect timeline() == "Y@0 E@4 Y@8"
    expect morning() == "E:fresh:02 Y:older:01 Z:older:01"
  })
}

test "a system that's briefly out of processes doesn't refuse the night" with scenarios {
  with_airline("via,A B,100", () => {
    result = simulate(replay: "error(Exec.spawn, 2, failed(busy))", () => night())
    expect result.exit_code == 3 and morning() == "A:missing: B:missing:"
    expect night(options: "--max-crashes 1").exit_code == 0 and started() == "A B"
  })
}

test "a calculation that takes too long counts as a crash" with scenarios {
  with_airline("direct,A,5", () => {
    expect night(options: "--timeout 5s --max-crashes 1").exit_code == 1
    expect reason_for("A").starts_with("A was set aside after 1 crash (it took too long)")
  })
}

test "a flight that the deadline stopped isn't blamed" with scenarios {
  with_airline("direct,A,5", () => {
    expect night(1, "05:00:05").exit_code == 1
    expect night(options: "--max-crashes 1").exit_code == 0
  })
}

test "a flight that keeps bringing the machine down is set aside" with scenarios {
  with_airline("first,A,100\nsecond,B,5", () => {
    for _ in 0..3 { cut_power_after(5s) }
    expect night().exit_code == 1 and started() == "A A A B"
    expect reason_for("A").contains("after 3 crashes (the whole run went down with it)")
  })
}

test "flights that went down together are tried alone, and only the culprit is blamed"
    with scenarios {
  with_airline("first,A,100\nsecond,B,50\nthird,C,5", () => {
    options = "--jobs 2 --max-crashes 1"
    cut_power_after(5s, options)
    cut_power_after(5s, options)
    expect started().count("A") == 2 and started().count("B") == 1
    expect night(options: options).exit_code == 1
    expect morning() == "A:missing: B:fresh:01 C:fresh:01"
  })
}

test "nothing starts beside a suspect, and the other flights still share the jobs" with scenarios {
  with_airline("first,A,100\nsecond,B,50\nthird,C D,5", () => {
    cut_power_after(5s, "--jobs 2")
    Attempts.clear()
    expect night(options: "--jobs 2").exit_code == 0 and timeline() == "A@0 B@10 C@20 D@20"
  })
}

test "a suspect goes first if it may, and otherwise waits for the running flights to end"
    with scenarios {
  with_airline("first,A,100\nsecond,B,50", () => {
    cut_power_after(5s, "--jobs 2")
    Attempts.clear()
    set_itineraries("first,A,100\nsecond,B,50\nnew,C,900")
    (first, expected) = each(("--first C", "C@0 A@10 B@20"), ("", "A@0 B@10 C@20"))
    expect night(options: "--jobs 2 {first}").exit_code == 0 and timeline() == expected
  })
}

test "after a kill, no jobs stand idle behind a long flight" with scenarios {
  hub = numbered("H", 18)
  killed = "s1,P,400\ns2,Q,400\ns3,R,400\ns4,S,400"
  with_airline("{killed}\nlong,M,2400\nhub,{hub},1700", () => {
    set_time("P Q R S {hub}", 1s)
    set_time("M", 8s)
    expect night(1).exit_code == 0
    go_to(2)
    _ = start_command(command(2, options: "--jobs 4"))
    scenarios.wait(500ms)
    scenarios.kill()
    expect started().last_bytes(7).words().list().sorted() == ["P", "Q", "R", "S"]

    // The killed flights need 4 s, and all the others 8 s side by side.
    Attempts.clear()
    (until, first) = (each("05:00:14.5", "06:00:00"), each("", "--first M"))
    expect night(2, until, "--jobs 4 {first}").exit_code == 0
    expect machine.now() - Attempts.list()[0].began < 12500ms
  })
}

test "after a kill, a flight that hangs costs only the flights that have to wait for it"
    with scenarios {
  with_airline("a,A,400\nb,B,400\nl,L,300\nc,C,1\nd,D,1\ne,E,1", () => {
    set_time("A B C D E", 1s)
    set_time("L", 1m)
    cut_power_after(500ms, "--jobs 2")
    Attempts.clear()
    (first, expected) = each(("", "A@0 B@1 L@2 C@2 D@3 E@4"), ("--first L", "L@0 C@0 D@1 E@2"))
    expect night(1, "05:00:10", "--jobs 2 {first}").exit_code == 1 and timeline() == expected
  })
}

test "a flight that comes back has its figures, unless it was away and they passed 30 days"
    with scenarios {
  both = "first,A,100\nsecond,B,5"
  with_airline(both, () => {
    expect night(1).exit_code == 0
    (last_night_away, expected) = each((31, "A:older:01 B:older:01"), (32, "A:older:01 B:missing:"))
    set_itineraries("first,A,100")
    expect night(last_night_away, "05:00:05").exit_code == 1

    set_itineraries(both)
    expect night(33, "05:00:05").exit_code == 1 and morning() == expected
  })
}

test "a small group is passed over until it's stale, and then goes before the rich one"
    with scenarios {
  with_airline("rich,A,1000000\npoor,B,0", () => {
    expect night(1).exit_code == 0
    for day in [2, 3] { expect night(day, "05:00:15").exit_code == 1 }
    expect morning() == "A:fresh:03 B:older:01"
    expect night(4, "05:00:15").exit_code == 1
    expect morning() == "A:older:03 B:fresh:04"
  })
}

test "a named group is fresh after a short night, though it earns nothing" with scenarios {
  with_airline("rich,A,1000000\nsale,B C,0", () => {
    expect night(1).exit_code == 0
    result = night(2, "05:00:25", "--first C")
    expect result.exit_code == 1 and result.stdout == "2 fresh, 1 older, 0 missing\n"
    expect morning() == "A:older:01 B:fresh:02 C:fresh:02"
  })
}

test "a named group that's too long is attempted anyway, until another is stale" with scenarios {
  with_airline("rich,A,1000000\nsale,L,0", () => {
    set_time("L", 1m)
    expect night(1).exit_code == 0
    Attempts.clear()
    expect night(3, "05:00:15", "--first L").exit_code == 1 and started() == "L"

    // With more time L is finished, so only A is stale on the next night.
    expect night(3, "05:01:05", "--first L").exit_code == 1 and morning() == "A:older:01 L:fresh:03"
    Attempts.clear()
    expect night(4, "05:00:15", "--first L").exit_code == 1 and started() == "A L"
  })
}

test "others go on while a named flight waits for a retry, and then it's next" with scenarios {
  with_airline("rich,A B C,1000\nsale,Y,0", () => {
    set_time("A B C", 4s)
    set_time("Y", 1s)
    set_crashes("Y", :next_time)
    expect night(options: "--first Y --retry-after 6s").exit_code == 0
    expect timeline() == "Y@0 A@1 B@5 Y@9 C@10"
  })
}

test "a restart may add, change or drop a name, and no result is calculated again" with scenarios {
  with_airline("rich,A B,1000\nsome,C D,10\nsale,E F,0", () => {
    for options in ["", "--first F", "--first D"] {
      _ = start_command(command(options: options))
      scenarios.wait(15s)
      scenarios.power_loss()
    }

    expect night().exit_code == 0 and started() == "A B E F C D B D F"
    expect night(options: "--first A").exit_code == 0 and started() == "A B E F C D B D F"
  })
}

test "a name that's in no itinerary gets one line, and the night goes on" with scenarios {
  with_airline("rich,A,100\nsale,B,0", () => {
    result = night(options: "--first Z9 --first a --first B --first Z9 --first=A,B --first=")
    expect result.exit_code == 0 and result.stdout == "2 fresh, 0 older, 0 missing\n"
    expect started() == "B A"
    expect result.stderr.lines().filter(line => line.cut(':').0 is not "plan" | "journal") == [
      "--first Z9 is ignored, since it's in no itinerary",
      "--first a is ignored, since it's in no itinerary",
      `--first "A,B" is ignored, since it's in no itinerary`,
      `--first "" is ignored, since it's in no itinerary`,
    ]
  })
}

test "after a restart, the plan suits the time that's left" with scenarios {
  with_airline("hub,A B C D,1000\nspoke,E,10", () => {
    expect night(1).exit_code == 0
    go_to(2)
    _ = start_command(command(2, "05:01:00"))
    scenarios.wait(15s)
    scenarios.power_loss()

    // The hub went first, and has 30 s of work left. The outage decides whether that still fits.
    (outage, expected) = each(
      (10s, "A:fresh:02 B:fresh:02 C:fresh:02 D:fresh:02 E:older:01"),
      (30s, "A:older:01 B:older:01 C:older:01 D:older:01 E:fresh:02"),
    )
    scenarios.wait(outage)
    expect run_command(command(2, "05:01:00")).exit_code == 1
    expect morning() == expected
  })
}

test "the plan knows that flights which went down together will run one at a time" with scenarios {
  with_airline("hub,A B C D,1000\nspoke,E,10", () => {
    set_time("A B C D E", 9s)
    expect night(1).exit_code == 0
    go_to(2)
    restart = command(2, "05:00:24", "--jobs 4")
    _ = start_command(restart)
    scenarios.wait(5s)
    scenarios.power_loss()

    // The hub now needs 36 s, so the time that's left should go to the spoke.
    expect run_command(restart).exit_code == 1
    expect morning() == "A:older:01 B:older:01 C:older:01 D:older:01 E:fresh:02"
  })
}

test "the plan gives up on a group whose crashed flight can't be retried in time" with scenarios {
  with_airline("hub,Y Z,1000\nspoke,E,10", () => {
    set_time("Y Z", 4s)
    set_time("E", 9s)
    set_crashes("Y", :next_time)
    expect night(1).exit_code == 0
    set_crashes("Y", :next_time)  // It will then wait for 30 s.
    expect night(2, "05:00:15").exit_code == 1
    expect morning() == "E:fresh:02 Y:older:01 Z:older:01"
  })
}

test "a stale flight that can't finish leaves the hub the time that it can't use" with scenarios {
  (hub, small) = (numbered("H", 8), numbered("S", 2))
  others = "hub,{hub},8000\nsmall,{small},2200"
  with_airline(others, () => {
    set_time("{hub} {small}", 1s)
    set_time("L", 1m)
    set_time("X", 0s)
    set_crashes("X", :every_time)
    expect night(1).exit_code == 0

    // L is too long for tonight, and X crashes at once, and then has to wait for 30 s.
    (stale, until, jobs) = each(("L", "05:00:08.8", 2), ("X", "05:00:08.7", 1))
    set_itineraries("{others}\nnew,{stale},1")
    if stale == "L" { expect night(2, "05:00:12").exit_code == 1 }
    Attempts.clear()
    expect night(2, until, "--jobs {jobs}").stdout == "8 fresh, 2 older, 1 missing\n"
    expect started().starts_with(stale)
  })
}

test "a hub that barely fits goes ahead of far smaller groups, in case it's slower" with scenarios {
  hub = numbered("H", 32)
  pairs = List.filled_by(7, i => Text("pair{i},P{i} Q{i},6000"))
  flights = "{hub} {numbered("P", 7)} {numbered("Q", 7)}"
  with_airline("hub,{hub},288000\n{pairs.join("\n")}", () => {
    set_time(flights, 1s)
    expect night(1).exit_code == 0
    set_time(flights, 1050ms)

    // Starting and saving flights takes time too, which leaves two pairs time to finish.
    expect night(2, "05:00:10.7", "--jobs 4").stdout == "36 fresh, 10 older, 0 missing\n"
    expect morning().starts_with("H0:fresh:02")
  })
}

test "the plan judges what fits by whole flights" with scenarios {
  (time, revenue, until, expected) = each(
    (2s, 1600, "05:00:09", "5 fresh, 0 older, 0 missing\n"),
    (4s, 2000, "05:00:07", "2 fresh, 3 older, 0 missing\n"),
  )
  with_airline("hub,A B C,9000\nx,P,{revenue}\ny,Q,{revenue}", () => {
    set_time("A B C", 4s)
    set_time("P Q", time)
    expect night(1).exit_code == 0 and night(2, until, "--jobs 2").stdout == expected
  })
}

test "with plenty of time, a small group with a better rate still goes before the hub"
    with scenarios {
  with_airline("hub,A B C,9000\nsmall,Z,4000", () => {
    set_time("A B C Z", 1s)
    expect night().exit_code == 0 and started() == "Z A B C"
  })
}

test "the plan counts the time of all of the jobs" with scenarios {
  with_airline("hub,A B C D,1000\nspoke,E,10", () => {
    expect night(1).exit_code == 0 and night(2, "05:00:25", "--jobs 2").exit_code == 1
    expect morning() == "A:fresh:02 B:fresh:02 C:fresh:02 D:fresh:02 E:older:01"
  })
}

test "the plan counts the time that a running flight has already had" with scenarios {
  with_airline("hub,L A B C D E F,1000\nspoke,Z,10", () => {
    set_time("L", 1m)
    expect night(1).exit_code == 0

    // L needs nearly all of the time, so the hub only fits while its progress is counted.
    expect night(2, "05:01:05", "--jobs 2").exit_code == 1
    expect morning().ends_with("L:fresh:02 Z:older:01")
  })
}

test "the plan remembers how long a flight had run when it was stopped" with scenarios {
  with_airline("first,A,100\nsecond,B,5", () => {
    set_time("B", 1s)
    expect night(1, "05:00:08").exit_code == 1 and night(2, "05:00:05").exit_code == 1
    expect started() == "A B A"
  })
}

test "the plan is made again when time runs short, though nothing has crashed" with scenarios {
  with_airline("hub,A B C D,1000\nspoke,E,10", () => {
    set_time("A B C D E", 9s)
    expect night(1).exit_code == 0
    go_to(2)
    Attempts.clear()
    process = start_command(command(2, "05:01:00"))
    scenarios.wait(2s)
    scenarios.move_clock(30s)
    expect process.wait_for_exit(1m) == 1 and started() == "A B E C"
  })
}

test "a signal publishes what's finished, and blames no flight" with scenarios {
  (signal, exit_code) = each((unix.SignalKind.term, 143), (:int, 130), (:hup, 129))
  with_airline("first,A,100\nsecond,B,5", () => {
    process = start_command(command())
    scenarios.wait(15s)
    process.signal(signal)
    expect process.wait_for_exit(5s) == exit_code and morning() == "A:fresh:01 B:missing:"
    expect reason_for("B").starts_with("the run was stopped by a signal with 0 of 1 flight done")
    expect night(options: "--max-crashes 1").exit_code == 0 and started() == "A B B"
  })
}

test "a shutdown that signals the command too is no crash, whichever gets it first" with scenarios {
  (traps, gap) = each((false, 0s), (false, 50ms), (true, 0s))
  is_command_first = each(false, true)
  with_airline("direct,A,5", () => {
    if traps { trap_term("A") }
    options = "--max-crashes 1"
    program = start_command(command(options: options))
    scenarios.wait(2500ms)
    var processes = [program, scenarios.process_with_pid(Attempts.list()[0].pid)]
    if is_command_first { processes.reverse() }

    // The simulator would otherwise pause a process for seconds, which is more than any gap here.
    sim.set_max_delay(10ms)
    exit_code = simulate(only: [], () => {
      processes[0].signal(:term)
      if gap > 0s { scenarios.wait(gap) }
      processes[1].signal(:term)
      program.wait_for_exit(5s)
    })

    expect exit_code == 143 and reason_for("A").starts_with("the run was stopped by a signal")
    expect night(options: options).exit_code == 0
  })
}

test "a fare that arrives together with a signal is saved" with scenarios {
  with_airline("direct,A,5", () => {
    set_time("A", 3s)
    program = start_command(command())
    scenarios.wait(2500ms)
    program.signal(:stop)
    scenarios.wait(2s)
    program.signal(:term)
    program.signal(:cont)
    expect program.wait_for_exit(5s) == 143 and morning() == "A:fresh:01"
  })
}

test "a signal to the command alone is a crash" with scenarios {
  with_airline("direct,A,5", () => {
    program = start_command(command(options: "--max-crashes 1"))
    scenarios.wait(2500ms)
    scenarios.process_with_pid(Attempts.list()[0].pid).signal(:term)
    expect program.wait_for_exit(5s) == 1
    expect reason_for("A").starts_with("A was set aside after 1 crash (it was killed by signal 15)")
  })
}

test "the deadline follows the wall clock when that is set forward" with scenarios {
  with_airline("via,A B,100", () => {
    process = start_command(command())
    scenarios.wait(2s)
    scenarios.move_clock(2h)
    expect process.wait_for_exit(2s) == 1 and started() == "A"
  })
}

test "a result from a command that changed meanwhile isn't saved" with scenarios {
  with_airline("via,A B,100", () => {
    process = start_command(command())
    scenarios.wait(15s)
    write_file("calc", "a bad release")
    expect process.wait_for_exit(1m) == 3 and morning() == "A:missing: B:missing:"
    expect process.stderr().contains("changed during the run")

    write_file("calc", "version 1")
    expect night(options: "--max-crashes 1").exit_code == 0 and started() == "A B B"
  })
}

test "a file that leaves an input folder during a start is a change, and no refusal"
    with scenarios {
  with_airline("direct,A,5", () => {
    set_time("A", 1s)
    for file in ["model/a/first", "model/b", "table"] { write_file(file, "10") }
    options = "--input table --input model"

    // This holds the start once model/b has been listed, or else once it has been looked up too.
    scenarios.set_disk_fault(:stalled(each("model/a", "table")))
    program = start_command(command(options: options))
    scenarios.wait(1s)
    scenarios.remove_file("model/b")
    scenarios.set_disk_fault(:ok)
    expect program.wait_for_exit(1m) == 3 and program.stderr().contains("changed")
    expect night(options: options).exit_code == 0
  })
}

test "whatever fails, a group changes as a whole, and a restart finishes the night" with scenarios {
  set_time_limit(120s)
  with_airline("via,A B,100\ndirect,C,5", () => {
    expect night(1).exit_code == 0
    go_to(2)
    _ = simulate(() => run_command(command(2)))

    published = morning()
    figures = report().map(row => (row.fare, row.run, row.status))
    expect figures.size == 3 and figures[0] == figures[1]

    // What was published as fresh is safe from a power failure, so it's not calculated again.
    scenarios.power_loss()
    starts_of_a = started().count("A")
    expect night(2, options: "--max-crashes 99").exit_code == 0
    expect morning() == "A:fresh:02 B:fresh:02 C:fresh:02"
    if published.contains("A:fresh:02") { expect started().count("A") == starts_of_a }
  })
}

test "whatever fails, good arguments and inputs aren't refused" with scenarios {
  set_time_limit(120s)
  with_airline("direct,A,5", () => {
    set_time("A", 1s)
    for file in ["model", "rates/winter/base"] { write_file(file, "version 1") }
    result = simulate(() => run_command(command(options: "--input model --input rates")))
    expect result.exit_code != 2
  })
}

test "a power failure loses only the flight that was being calculated" with scenarios {
  with_airline("via,A B C,100", () => {
    cut_power_after(25s)
    expect night().exit_code == 0 and started() == "A B C C"
  })
}

test "the report has the finished groups even if nothing restarts the program" with scenarios {
  with_airline("first,A,100\nvia,B C,5", () => {
    cut_power_after(25s)
    expect morning() == "A:fresh:01 B:missing: C:missing:"
    expect reason_for("B").starts_with("the run hasn't finished with 1 of 2 flights done")
  })
}

test "a report that couldn't be written is tried again, though no result has come since"
    with scenarios {
  with_airline("direct,L,5", () => {
    set_time("L", 1m)
    write_file("state/fares.csv/in the way", "")
    _ = start_command(command())
    scenarios.wait(5s)
    main_host().run_function(() => io.remove_tree("state/fares.csv") catch e { panic("{e}") })
    scenarios.wait(10s)
    expect morning() == "L:missing:"
  })
}

test "a restart after the deadline only publishes" with scenarios {
  with_airline("via,A B,100", () => {
    cut_power_after(15s)
    scenarios.wait(2h)
    expect run_command(command()).exit_code == 1 and started() == "A B"
    expect reason_for("A").starts_with("the deadline came with 1 of 2 flights done")
  })
}

test "a flight isn't blamed when the disk fails to save its result" with scenarios {
  with_airline("direct,A,5", () => {
    program = start_command(command())
    scenarios.wait(5s)
    main_host().edit_disk(disk => disk.failing_syncs = 1)
    expect program.wait_for_exit(1m) == 3
    expect night(options: "--max-crashes 1").exit_code == 0 and started() == "A A"
  })
}

test "whichever one write fails, no flight is blamed for it" with scenarios {
  (jobs, writes_before) = (each(1, 2), each(0..=80))
  with_airline("via,A B,100\ndirect,Y,5", () => {
    set_time("A Y", 1s)
    set_time("B", 2s)
    set_crashes("Y", :next_time)
    options = "--jobs {jobs} --retry-after 0s"
    main_host().edit_disk(disk => disk.failing_changes = [writes_before])
    expect run_command(command(options: options)).exit_code is 0 | 3

    // The last choice is past the night's last write, so each of them has had its turn.
    main_host().edit_disk(disk => expect writes_before < 80 or not disk.failing_changes.is_empty())
    main_host().edit_disk(disk => disk.failing_changes = [])

    // With no time to work, a restart only reads the journal and says who was set aside.
    _ = night(1, "05:00:00", "--max-crashes 1")
    expect report().all(row => not row.reason.contains("went down with it"))
  })
}

test "a damaged journal is reported, and the report is left alone" with scenarios {
  with_airline("via,A B,100", () => {
    expect night(1).exit_code == 0
    for file in ["state/journal.0", "state/journal.1"] { write_file(file, "garbage".repeat(999)) }
    expect night(2).exit_code == 3 and morning() == "A:fresh:01 B:fresh:01"
  })
}
