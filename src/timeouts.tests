// Runs the real main on a simulated machine, where checking the command's files takes a long time.
import io
import sim
import system
import tasks
import unix
import server/scenarios { main_host, read_file, run_command, write_file }
import ./main
import ./samples

type SlowLookups {}

SlowLookups is FileInfo {
  fn stat(self, at: system.At, follow: Bool) -> FileInfo.stat {
    Sim.delay(20)
    FileInfo.stat(at, follow)
  }

  forward stat_of, id_of, open_parent, read_folder, read_names, read_link_in, disk_space
  forward get_attribute, read_attributes, check_access, has_writer_in, real_path_of, take_cause
  forward forget_causes, are_new_files_private
}

fn main_with_slow_lookups() -> u8 {
  with FileInfo = SlowLookups {} { main.main() }
}

// Works for as many seconds as the digit that ends the flight's name, and only then reads its
// input.
fn calculator() -> u8 {
  seconds = (Env.get("FARES_FLIGHT") else "").last_bytes(1).to_int() else return 9
  if tasks.sleep(1s * seconds) is not :woke { return 9 }
  Console.print("{(io.read_stdin() catch _ { return 9 }).size}")
  0
}

type Seconds = Int where 0 <= it <= 9
type Jobs = Int where 2 <= it <= 4

// A large input is several times what a pipe holds.
data Drawn { work: Seconds, has_large_input: Bool }

// Each check takes over 3 s, and the limit is 4.5 s.
fn expect_only_overruns_to_crash(flights: [Drawn], jobs: Int) {
  scenarios.run(main_with_slow_lookups, autostart: false, other_programs: _ => calculator(), () => {
    write_file("calc", "")
    main_host().run_function(() => samples.make_executable("calc") catch e { panic("{e}") })
    for number in 0..150 { write_file("model/{number}", "") }
    write_file("demand", "itinerary,change\n")

    var trips = "itinerary,flights,revenue\n"
    for index, flight in flights {
      name = "x".repeat(if flight.has_large_input { 300_000 } else { 1 })
      trips.add("{name}{index},F{index}-{flight.work},1\n")
    }

    write_file("trips", trips)
    files = "--itineraries trips --demand demand --input model --folder state"
    limits = "--jobs {jobs} --timeout 4500ms --max-crashes 1 --deadline 2099-01-01T06:00:00Z"
    _ = run_command("{files} {limits} ./calc")

    rows = (read_file("state/fares.csv") else "").lines()
    for index, flight in flights {
      expect rows[index + 1].contains(if flight.work <= 4 { ",fresh," } else { "it took too long" })
    }
  })
}

test "a flight is too slow exactly when its own work is, whatever else is being checked" (
  flights: [Drawn; 4],
  jobs: Jobs,
) with scenarios {
  set_time_limit(120s)
  expect_only_overruns_to_crash(flights, jobs)
}

test "a flight gets its input during the checks, and is stopped if it overruns during them"
    with scenarios {
  set_time_limit(120s)
  quick = Drawn { work: 1, has_large_input: false }
  other = Drawn { work: each(2, 5), has_large_input: each(true, false) }
  expect_only_overruns_to_crash([quick, quick, quick, other], 4)
}
