// Which starts are refused, with the real main on a simulated machine.
import file_details
import system
import tasks
import server/scenarios { CommandResult, main_host, read_file, run_command, write_file }
import ./airline { Behaviors, Script, night, set_time, started, with_airline }
import ./history { Attempts, History }
import ./ledger { Ledger }
import ./machine { command, go_to, morning, set_demand }

with Attempts = History {}, Behaviors = Script {}

fn refused(message: Str) -> CommandResult {
  CommandResult { exit_code: 2, stderr: "fresh-fares: {message}\n" }
}

// Just opening the journal changes its bytes, so this compares what it holds.
fn report_and_ledger() -> (Text?, Ledger) { (read_file("state/fares.csv"), machine.saved_ledger()) }

test "bad input is refused, and leaves the report alone" with scenarios {
  with_airline("via,A B,100", () => {
    expect night(2).exit_code == 0
    expect run_command(command(1))
      == refused("the run for 2027-01-01 is over, and the one for 2027-01-02 has begun")
    expect run_command(command(2).replace("./calc", "./other"))
      == refused("can't run ./other: there's no such program")
    expect night(2, options: "--input model") == refused("model: no such file or folder")
    expect run_command(command(2).replace("state", "trips")) == refused("trips: it isn't a folder")
    expect night(2, "six").exit_code == 2 and night(2, options: "--jobs 0").exit_code == 2
    set_demand("other,1\n")
    expect night(2) == refused("demand: line 2: there's no itinerary named other")
    expect morning() == "A:fresh:02 B:fresh:02"
  })
}

test "a run is refused as soon as it's over, if a later one has begun" with scenarios {
  with_airline("via,A B,100", () => {
    go_to(10)
    expect run_command(command(11)).exit_code == 0
    before = report_and_ledger()

    // The clock stands at the deadline, or a second after it.
    go_to(10)
    scenarios.move_clock(1h + each(0s, 1s))
    expect run_command(command(10))
      == refused("the run for 2027-01-10 is over, and the one for 2027-01-11 has begun")
    expect report_and_ledger() == before
    expect run_command(command(11)).exit_code == 0 and started() == "A B"
  })
}

test "a run with a second to go isn't refused, though a later one has begun" with scenarios {
  with_airline("via,A B,100", () => {
    expect night(11).exit_code == 0 and night(10, "05:00:01").exit_code == 1
  })
}

test "a run that's over is compared only with the run that began last" with scenarios {
  with_airline("direct,A,5", () => {
    for day in 14..=16 { expect night(day).exit_code == 0 }
    expect night(9, "05:00:05").exit_code == 1
    go_to(16)
    expect run_command(command(15)).exit_code == 1 and morning() == "A:older:14"
  })
}

test "the report can't also be an input, under any name" with scenarios {
  with_airline("direct,A,5", () => {
    contents = "itinerary,flights,revenue,change\ndirect,A,5,0\n"
    write_file("state/fares.csv", contents)
    name = "./state/fares.csv"
    line = each(
      command().replace("trips", name),
      command().replace("--demand demand", "--demand {name}"),
      command(options: "--input {name}"),
      "{command()} {name}",
    )
    expect run_command(line) == refused("{name} is an input, and the report would replace it")
    expect read_file("state/fares.csv") == contents
  })
}

test "an input folder can't be or hold --folder, under any name" with scenarios {
  with_airline("direct,A,5", () => {
    for file in ["model/sub/rate", "outside/rate"] { write_file(file, "10") }
    main_host().run_function(() => {
      for (target, link) in [("../outside", "model/out"), ("model/sub", "shortcut")] {
        file_details.make_symlink(system.any_path(target), system.any_path(link)) catch e {
          panic("{e}")
        }
      }
    })

    (folder, holder) = each(
      ("model", "model"),
      ("model/state", "model"),
      ("./outside/../model/sub/new/state", "model"),
      ("shortcut/state", "model"),
      ("outside", "model/out"),
      ("outside/state", "model/out"),
    )
    expect run_command(command(options: "--input model").replace("state", folder))
      == refused("{holder} is an input, and --folder can't be in it")

    // Making --folder would have changed the input.
    main_host().edit_disk(disk => {
      expect not ["model/state", "model/sub/new", "outside/state"].any(made => disk.is_folder(made))
    })
  })
}

test "an input folder may be in --folder, or have a name that --folder's begins with"
    with scenarios {
  with_airline("direct,A,5", () => {
    input = each("state/model", "stat")
    write_file("{input}/rate", "10")
    expect night(options: "--input {input}").exit_code == 0
  })
}

test "of two copies that start together, one works and the other gives way" with scenarios {
  with_airline("via,A B,100", () => {
    results = simulate(only: [], () => tasks.map_index(2, _ => run_command(command())))
    expect results.has(refused("another run is using state"))
    expect started() == "A B" and morning() == "A:fresh:01 B:fresh:01"
  })
}

test "whatever fails, good arguments and inputs aren't refused" with scenarios {
  set_time_limit(120s)
  with_airline("direct,A,5", () => {
    set_time("A", 1s)
    for file in ["model", "rates/winter/base"] { write_file(file, "version 1") }
    result = simulate(() => run_command(command(options: "--input model --input rates")))
    expect result.exit_code != 2
  })
}
