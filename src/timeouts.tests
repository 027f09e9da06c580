// Runs the real main on a simulated machine, where checking the command's files takes a long time.
// Its commands don't read their input, since the simulator's pipes only accept any during a wait of
// over a millisecond, where real ones do at once. test/timeout.sh has the commands that do.
import sim
import system
import tasks
import unix
import server/scenarios { run_command, write_file }
import ./machine { command, go_to, own_flight, report, set_itineraries, with_program }
import ./main

type SlowLookups {}

SlowLookups is FileInfo {
  fn stat(self, at: system.At, follow: Bool) -> FileInfo.stat {
    sim.block_core(20ms)
    FileInfo.stat(at, follow)
  }

  forward stat_of, id_of, open_parent, read_folder, read_names, read_link_in, disk_space
  forward get_attribute, read_attributes, check_access, has_writer_in, real_path_of, take_cause
  forward forget_causes, are_new_files_private
}

fn main_with_slow_lookups() -> u8 {
  with FileInfo = SlowLookups {} { main.main() }
}

// Works for as many seconds as the digit that ends the flight's name.
fn calculator() -> u8 {
  seconds = own_flight().last_bytes(1).to_int() else return 9
  if tasks.sleep(1s * seconds) is not :woke { return 9 }
  Console.print("1")
  0
}

type Seconds = Int where 0 <= it <= 9
type Jobs = Int where 2 <= it <= 4

// Each check takes over 3 s, and the limit is 4.5 s.
fn expect_only_overruns_to_crash(works: [Seconds], jobs: Int) {
  with_program(main_with_slow_lookups, calculator, () => {
    for number in 0..150 { write_file("model/{number}", "") }
    var trips = ""
    for index, work in works { trips.add("trip{index},F{index}-{work},1\n") }
    set_itineraries(trips.trim())
    go_to(1)
    _ = run_command(
      command(options: "--input model --jobs {jobs} --timeout 4500ms --max-crashes 1")
    )

    rows = report()
    for index, work in works {
      row = rows[index]
      expect if work <= 4 { row.status == "fresh" } else { row.reason.contains("it took too long") }
    }
  })
}

test "a flight is too slow exactly when its own work is, whatever else is being checked" (
  works: [Seconds; 4],
  jobs: Jobs,
) with scenarios {
  set_time_limit(120s)
  expect_only_overruns_to_crash(works, jobs)
}

test "a flight that ends during the checks has overrun only if it did so by itself" with scenarios {
  set_time_limit(120s)
  expect_only_overruns_to_crash([1, 1, 1, each(4, 5)], 4)
}
