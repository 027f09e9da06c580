// Runs the real main on a simulated machine, where checking the command's files takes a long time.
// Its commands don't read their input, since the simulator's pipes only accept any during a wait of
// over a millisecond, where real ones do at once. test/timeout.sh has the commands that do.
import sim
import system
import tasks
import unix
import server/scenarios { main_host, read_file, run_command, write_file }
import ./main
import ./samples

type SlowLookups {}

SlowLookups is FileInfo {
  fn stat(self, at: system.At, follow: Bool) -> FileInfo.stat {
    sim.block_core(20ms)
    FileInfo.stat(at, follow)
  }

  forward stat_of, id_of, open_parent, read_folder, read_names, read_link_in, disk_space
  forward get_attribute, read_attributes, check_access, has_writer_in, real_path_of, take_cause
  forward forget_causes, are_new_files_private
}

fn main_with_slow_lookups() -> u8 {
  with FileInfo = SlowLookups {} { main.main() }
}

// Works for as many seconds as the digit that ends the flight's name.
fn calculator() -> u8 {
  seconds = (Env.get("FARES_FLIGHT") else "").last_bytes(1).to_int() else return 9
  if tasks.sleep(1s * seconds) is not :woke { return 9 }
  Console.print("1")
  0
}

type Seconds = Int where 0 <= it <= 9
type Jobs = Int where 2 <= it <= 4

// Each check takes over 3 s, and the limit is 4.5 s.
fn expect_only_overruns_to_crash(works: [Seconds], jobs: Int) {
  scenarios.run(main_with_slow_lookups, autostart: false, other_programs: _ => calculator(), () => {
    write_file("calc", "")
    main_host().run_function(() => samples.make_executable("calc") catch e { panic("{e}") })
    for number in 0..150 { write_file("model/{number}", "") }
    write_file("demand", "itinerary,change\n")

    var trips = "itinerary,flights,revenue\n"
    for index, work in works { trips.add("trip{index},F{index}-{work},1\n") }
    write_file("trips", trips)
    files = "--itineraries trips --demand demand --input model --folder state"
    limits = "--jobs {jobs} --timeout 4500ms --max-crashes 1 --deadline 2099-01-01T06:00:00Z"
    _ = run_command("{files} {limits} ./calc")

    rows = (read_file("state/fares.csv") else "").lines()
    for index, work in works {
      expect rows[index + 1].contains(if work <= 4 { ",fresh," } else { "it took too long" })
    }
  })
}

test "a flight is too slow exactly when its own work is, whatever else is being checked" (
  works: [Seconds; 4],
  jobs: Jobs,
) with scenarios {
  set_time_limit(120s)
  expect_only_overruns_to_crash(works, jobs)
}

test "a flight that ends during the checks has overrun only if it did so by itself" with scenarios {
  set_time_limit(120s)
  expect_only_overruns_to_crash([1, 1, 1, each(4, 5)], 4)
}
