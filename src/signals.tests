// Signals to the program and to its commands, on a simulated machine.
import sim
import unix
import server/scenarios { start_command }
import ./airline { Behaviors, Script, night, set_time, started, trap_term, with_airline }
import ./history { Attempts, History }
import ./machine { command, morning, reason_for }

with Attempts = History {}, Behaviors = Script {}

test "a signal publishes what's finished, and blames no flight" with scenarios {
  (signal, exit_code) = each((unix.SignalKind.term, 143), (:int, 130), (:hup, 129))
  with_airline("first,A,100\nsecond,B,5", () => {
    process = start_command(command())
    scenarios.wait(15s)
    process.signal(signal)
    expect process.wait_for_exit(5s) == exit_code and morning() == "A:fresh:01 B:missing:"
    expect reason_for("B").starts_with("the run was stopped by a signal with 0 of 1 flight done")
    expect night(options: "--max-crashes 1").exit_code == 0 and started() == "A B B"
  })
}

test "a shutdown that signals the command too is no crash, whichever gets it first" with scenarios {
  (traps, gap) = each((false, 0s), (false, 50ms), (true, 0s))
  is_command_first = each(false, true)
  with_airline("direct,A,5", () => {
    if traps { trap_term("A") }
    options = "--max-crashes 1"
    program = start_command(command(options: options))
    scenarios.wait(2500ms)
    var processes = [program, scenarios.process_with_pid(Attempts.list()[0].pid)]
    if is_command_first { processes.reverse() }

    // The simulator would otherwise pause a process for seconds, which is more than any gap here.
    sim.set_max_delay(10ms)
    exit_code = simulate(only: [], () => {
      processes[0].signal(:term)
      if gap > 0s { scenarios.wait(gap) }
      processes[1].signal(:term)
      program.wait_for_exit(5s)
    })

    expect exit_code == 143 and reason_for("A").starts_with("the run was stopped by a signal")
    expect night(options: options).exit_code == 0
  })
}

test "a fare that arrives together with a signal is saved" with scenarios {
  with_airline("direct,A,5", () => {
    set_time("A", 3s)
    program = start_command(command())
    scenarios.wait(2500ms)
    program.signal(:stop)
    scenarios.wait(2s)
    program.signal(:term)
    program.signal(:cont)
    expect program.wait_for_exit(5s) == 143 and morning() == "A:fresh:01"
  })
}

test "a signal to the command alone is a crash" with scenarios {
  with_airline("direct,A,5", () => {
    program = start_command(command(options: "--max-crashes 1"))
    scenarios.wait(2500ms)
    scenarios.process_with_pid(Attempts.list()[0].pid).signal(:term)
    expect program.wait_for_exit(5s) == 1
    expect reason_for("A").starts_with("A was set aside after 1 crash (it was killed by signal 15)")
  })
}
