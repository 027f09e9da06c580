// The night's event loop. It starts calculations, saves their results and publishes the report.
import exec
import io
import sockets
import system
import tasks
import unix
import ./calculation { Calculation }
import ./commands { Commands }
import ./journal { Journal }
import ./ledger { Job, Result }
import ./night { Night }
import ./planner { Plan, Situation }
import ./report { Stage }
import ./timetable { Budget }

pub data Options {
  report_file: Path,
  deadline: Moment,
  max_jobs: Int,
  retry_after: Duration,
  timeout: Duration,
} where max_jobs >= 1

// The report is kept nearly current, in case the program dies and nothing restarts it.
const publish_interval = 10s

// A plan is made after each crash, and this often besides, since estimates turn out wrong.
const plan_interval = 10s

// The loop looks at the wall clock this often, since the clock may be set or the machine suspended.
const tick = 1s

// How long after a command this program may get a shutdown's signal.
const shutdown_lag = 200ms

unique type Runner {
  night: Night,
  calculation: Calculation,
  journal: Journal,
  options: Options,
  published_at: MonotonicTime,
  has_news: Bool = false,
  plan: Plan = Plan.empty(),
  plan_at: MonotonicTime,
  commands: Commands,
  // How many flights each group still lacks, besides those that have been set aside. The ledger
  // could tell, but counting a hub's flights again after each result would take quadratic time.
  lacking: Map<Text, Int> = Map(),
  // When each flight that crashed may be tried again. Without this pause, a brief outage of
  // something that the command needs would set every flight aside.
  retry_at: Map<Text, MonotonicTime> = Map(),
}

pub type Ending = all_fresh | not_all_fresh | interrupted(unix.SignalKind)

// Works until the deadline or a signal comes, or nothing more can be done.
pub fn run(
  take night: Night,
  take calculation: Calculation,
  take journal: Journal,
  options: Options,
) -> Ending {
  // The only file that's written, besides the journal, is a report. It's replaced whole.
  claim before io.save(_, text) {
    last report.to_csv(rows) returned csv
      and csv.bytes == text
      and last report.rows returned made
      and identical(made[..], rows)
  }

  claim never uses files except [io.save, Journal.record, Calculation.check_unchanged, exec.start]

  var runner = Runner {
    night,
    calculation,
    journal,
    options,
    published_at: Clock.monotonic(),
    commands: Commands.new(),
    plan_at: Clock.monotonic(),
  }

  // Signals are read between steps, so that none cuts a save short.
  sockets.receive_signals([:term, :int, :hup], signals => {
    signal = runner.work(signals) catch e {
      runner.excuse_running() catch _ {}  // The first failure is the one to report.
      runner.publish_or_warn(:failed)
      runner.commands.stop_all()
      fail e
    }

    runner.finish(signal)
  })
}

// Returns the signal that ended the work, if one did.
fn Runner.work(edit self, signals: sockets.SignalQueue) -> unix.SignalKind? {
  @resume()
  @publish_or_warn(:working)

  while Clock.now() < @options.deadline {
    // The plan's claims need the ledger to be on tonight's run.
    invariant @has_resumed()

    if @plan_at <= Clock.monotonic() { @replan() }
    @start_jobs()
    if @commands.running.is_empty() and not @plan.has_resting { break }
    if @has_news and Clock.monotonic() - @published_at >= publish_interval {
      @publish_or_warn(:working)
    }

    pause = max(min(tick, @options.deadline - Clock.now()), 1ms)
    if @handle_events(signals, pause) is some(signal) { return signal }
  }

  none
}

// Waits up to `pause` for news from the commands. Returns the signal that came, if one did.
fn Runner.handle_events(
  edit self,
  signals: sockets.SignalQueue,
  pause: Duration,
) -> unix.SignalKind? {
  claim @has_resumed() == (old self).has_resumed()

  (_, received) = tasks.race(() => @commands.wait(), () => signals.next(wait: pause))
  var signal = received
  for (flight, ended) in @commands.take_ended() {
    // A shutdown signals the commands too, perhaps first, and that's no crash of theirs.
    if not calculation.gave_fare(ended, @commands.running[flight].output) {
      wait = if calculation.was_asked_to_stop(ended) { shutdown_lag } else { 0s }
      if signal is none { signal = signals.next(wait) }
      if signal is not none { continue }
    }

    @settle(flight, ended)
  }

  signal
}

spec fn Runner.has_resumed(self) -> Bool { @journal.ledger.run == @night.run }

fn Runner.resume(edit self) {
  claim if succeeds { @has_resumed() }

  // A flight that's still flown is never forgotten.
  claim before Journal.record(_, event) {
    if event is :forgot(flights) {
      every flight in flights { not (old @night).network.group_of.has(flight) }
    }
  }

  @journal.record(:began(@night.run))
  retired =
    @journal.ledger.flights_to_forget(@night.run, flight => @night.network.group_of.has(flight))
  if not retired.is_empty() { @journal.record(:forgot(retired)) }

  for name in @night.groups.keys() {
    @lacking[name] = @night.jobs[name].count(job => {
      @journal.ledger.saved_fare(job) is none and not @night.is_set_aside(job, @journal.ledger)
    })

    // A crash may have come between a group's last result and its commit, or the limit may be new.
    if not @night.is_finished(name, @journal.ledger) { @commit_if_complete(name) }
  }
}

fn Runner.replan(edit self) {
  proved require @has_resumed()

  now = Clock.monotonic()
  @retry_at.retain((_, due) => due > now)
  situation = Situation {
    budget: Budget { time_left: @options.deadline - Clock.now(), max_jobs: @options.max_jobs },
    running: Map.of(
      @commands.running.values(),
      attempt => (attempt.job.flight, now - attempt.began),
    ),
    resting: Map.of_pairs(@retry_at.map((flight, due) => (flight, due - now))),
  }

  previous = replace(edit @plan, planner.plan(@night, @journal.ledger, situation))
  if @plan.summary != previous.summary { Log.line("plan: {system.unquoted_line(@plan.summary)}") }

  @plan_at = Clock.monotonic() + plan_interval
  for _, due in @retry_at { @plan_at = min(@plan_at, due) }
}

fn Runner.start_jobs(edit self) {
  claim @has_resumed() == (old self).has_resumed()

  while @plan.queue.first() is some(job) and @has_room_for(job) {
    @start_next()
    @commands.attend()
  }
}

// If the program dies again while a flight runs alone, no other flight shares the blame.
fn Runner.has_room_for(self, job: Job) -> Bool {
  if @commands.running.is_empty() { return true }
  @commands.running.size < @options.max_jobs
    and not @journal.ledger.trouble(job).runs_alone
    and not @commands.running.any((_, attempt) => @journal.ledger.trouble(attempt.job).runs_alone)
}

fn Runner.start_next(edit self) {
  proved require not @plan.queue.is_empty()

  // No more than --jobs flights run at once, and none runs beside one that has to run alone.
  proved require @commands.running.size < @options.max_jobs
  proved require every _, attempt in @commands.running {
    not @journal.ledger.trouble(attempt.job).runs_alone
      and not @journal.ledger.trouble(@plan.queue[0]).runs_alone
  }

  // Flights start in the order of the queue, and none is skipped. The start is on disk first, so
  // it's counted even if the command brings the machine down.
  spec next = (old @plan).queue[0]
  claim before Calculation.start(_, flight) {
    flight == next.flight and Journal.record(_, :started(next)) returned _
  }

  claim if succeeds {
    Calculation.start.calls.size == 1 and @plan.queue.items() == (old @plan.queue).items()[1..]
  }

  // Its result will be saved under this very job, from nothing but its own output.
  claim if succeeds {
    @commands.running.get(next.flight) is some(attempt)
      and attempt.job == next
      and attempt.output.is_empty()
  }

  job = @plan.take_next()
  @journal.record(:started(job))
  started = @calculation.start(job.flight)
  @commands.add(job, started, @calculation.input_for(job.flight), @options.timeout)
}

fn Runner.settle(edit self, flight: Str, ended: exec.RunResult) {
  claim @has_resumed() == (old self).has_resumed()

  // A result is saved only once the command's files have been found unchanged. It has the fare that
  // its flight printed, and the inputs that the flight was started with.
  claim before Journal.record(_, event) {
    if event is :calculated(saved, _) {
      Calculation.check_unchanged returned _
        and (old @commands.running).get(flight) is some(attempt)
        and saved.job == attempt.job
        and calculation.answer_of(ended, attempt.output) returns :fare(fare)
        and saved.fare == fare
    }
  }

  attempt = copy @commands.running[flight]
  @calculation.check_unchanged(() => @commands.attend())

  // It counts as running until its end is on disk, so that it's excused if that fails.
  match calculation.answer_of(ended, attempt.output) {
    :fare(fare) => {
      @journal.record(
        :calculated(Result { job: attempt.job, fare }, Clock.monotonic() - attempt.began)
      )
      @commands.remove(flight)
      @count_as_done(flight)
    }
    :crash(how) => {
      @journal.record(:crashed(attempt.job, how))
      @commands.remove(flight)
      Log.line("{flight} crashed: {system.unquoted_line(how)}")
      @retry_at[flight] = Clock.monotonic() + @options.retry_after
      @plan_at = Clock.monotonic()
      if @night.is_set_aside(attempt.job, @journal.ledger) { @count_as_done(flight) }
    }
  }

  @has_news = true
}

// The flight has its result or has been set aside, so its group no longer waits for it.
fn Runner.count_as_done(edit self, flight: Str) {
  group = copy @night.network.group_of[flight]
  @lacking[group] -= 1
  @commit_if_complete(group)
}

fn Runner.commit_if_complete(edit self, group: Str) {
  // A commit has the saved results of all of a group's flights that aren't set aside, and of no
  // others. It withholds just those that are, and only if they're within the limit.
  claim before Journal.record(journal, event) {
    jobs = (old @night).jobs[group]
    others = jobs.filter(job => not (old @night).is_set_aside_spec(job, journal.ledger))
    event is :committed(_) | :committed_without(_, _)
      and event.committed_results().map(saved => saved.job) == others
      and event.withheld_flights() == (old @night).set_aside_flights(group, journal.ledger)
      and (old @night).goes_on(group, journal.ledger)
      and every saved in event.committed_results() {
        journal.ledger.results.get(saved.job.flight) == saved
      }
  }

  if @lacking[group] > 0 { return }
  jobs = @night.jobs_to_commit(group, @journal.ledger) else return
  results = @journal.ledger.results_to_commit(jobs)
    else panic("a group that lacks no flight has all of its results")
  withheld = @night.set_aside(group, @journal.ledger).map(job => job.flight)
  @journal.record(
    if withheld.is_empty() { :committed(results) } else { :committed_without(results, withheld) }
  )
}

// Keeps the next start from blaming the flights that are about to be stopped.
fn Runner.excuse_running(edit self) {
  for _, attempt in @commands.running {
    @journal.record(:stopped(attempt.job, Clock.monotonic() - attempt.began))
  }
}

// The report goes out before the commands are stopped, since the deadline may have come.
fn Runner.finish(edit self, signal: unix.SignalKind?) -> Ending {
  @excuse_running() catch e {
    Log.line("the stopped flights may be blamed for a crash: {e}")
  }

  rows = report.rows(@night, @journal.ledger, if signal is none { :ended } else { :interrupted })
  io.save(@options.report_file, report.to_csv(rows))
  @commands.stop_all()

  // With Console.print, a summary that was lost would replace the night's exit code.
  io.write_stdout("{report.summary(rows, @night.policy)}\n") catch e {
    Log.line("the summary wasn't printed: {e}")
  }

  if signal is some(received) { return :interrupted(received) }
  if rows.all(row => row.status is :fresh) { :all_fresh } else { :not_all_fresh }
}

// The results are safe in the journal, so the work can go on without this report.
fn Runner.publish_or_warn(edit self, stage: Stage) {
  text = report.to_csv(report.rows(@night, @journal.ledger, stage))
  @has_news = false
  io.save(@options.report_file, text) catch e {
    Log.line("the report wasn't updated: {e}")
    @has_news = true
  }

  @published_at = Clock.monotonic()
}
