// Turns the ledger into a queue of flights, by weighing each group's staleness and the work that
// it has left against the time that remains.
import time
import ./candidate { Candidate }
import ./ledger { Job, Ledger, Run }
import ./night { Night }
import ./ranking { Ranking }
import ./timetable { Budget, Flight, Timetable }

pub data Situation {
  budget: Budget,
  running: Map<Text, Duration> = Map(),  // How long each running flight has taken so far.
  resting: Map<Text, Duration> = Map(),  // How long each that crashed has to wait for its retry.
}

// Only this module can fill a queue or change its order.
pub type Plan {
  pub readonly queue: Deque<Job> = Deque(),
  // Whether a flight that's needed was left out while it rests.
  pub readonly has_resting: Bool = false,
  pub readonly summary: Text = "",
}

pub fn Plan.empty() -> Plan { Plan {} }

pub fn Plan.take_next(edit self) -> Job {
  require not @queue.is_empty()
  claim [result] + @queue.items() == (old @queue).items()

  @queue.pop_front() else panic("it isn't empty")
}

// Until a flight has been timed, any guess will do, since it's the same for all of them.
const first_guess = 1s

// A group has reached the staleness limit unless one recent run has figures for all of its flights.
pub spec fn is_stale(group: Text, night: Night, ledger: Ledger) -> Bool {
  opaque
  night.groups.get(group) is some(its) and not any run: Run {
    0 <= time.days_between(run, night.run) < night.policy.stale_after
      and ledger.covers(its.flights, run)
  }
}

pub spec fn is_in_stale_group(job: Job, night: Night, ledger: Ledger) -> Bool {
  night.network.group_of.get(job.flight) is some(group) and is_stale(group, night, ledger)
}

pub spec fn has_stale_first(jobs: [Job], night: Night, ledger: Ledger) -> Bool {
  every later in 0..jobs.size, earlier in 0..later {
    if is_in_stale_group(jobs[later], night, ledger) {
      is_in_stale_group(jobs[earlier], night, ledger)
    }
  }
}

// Only staleness lets a group go before one that was named ahead of it.
pub spec fn may_go_before(group: Text, other: Text, night: Night, ledger: Ledger) -> Bool {
  not ranking.is_ahead(night.place_of(other), night.place_of(group))
    or (is_stale(group, night, ledger) and not is_stale(other, night, ledger))
}

pub spec fn has_named_first(jobs: [Job], night: Night, ledger: Ledger) -> Bool {
  every later in 0..jobs.size, earlier in 0..later {
    night.network.group_of.get(jobs[earlier].flight) is some(group)
      and night.network.group_of.get(jobs[later].flight) is some(other)
      and may_go_before(group, other, night, ledger)
  }
}

// Whether the job is one of the group's, has no result, and could still help to finish it.
pub spec fn is_needed(job: Job, group: Text, night: Night, ledger: Ledger) -> Bool {
  night.groups.has(group)
    and night.jobs.get(group) is some(jobs)
    and jobs.has(job)
    and ledger.saved_fare(job) is none
    and not night.is_set_aside_spec(job, ledger)
    and night.goes_on(group, ledger)
}

pub fn plan(night: Night, ledger: Ledger, situation: Situation) -> Plan {
  proved require ledger.run == night.run

  // Flights of groups that have reached the staleness limit are queued before all others.
  claim has_stale_first(result.queue.items(), night, ledger)

  // Apart from that, those of named groups come first, in the order that the groups were first
  // named.
  claim has_named_first(result.queue.items(), night, ledger)

  // No time goes on work that's done, on a flight that's set aside, or on a group that it stops.
  claim every job in result.queue {
    night.network.group_of.get(job.flight) is some(group)
      and is_needed(job, group, night, ledger)
      and not situation.running.has(job.flight)
      and not situation.resting.has(job.flight)
  }

  // All other work is queued or waited for, whatever has become of the other groups.
  claim every group: Text, job: Job {
    if is_needed(job, group, night, ledger) {
      if situation.resting.has(job.flight) {
        result.has_resting
      } else {
        situation.running.has(job.flight) or result.queue.has(job)
      }
    }
  }

  (jobs, summary) = work_in_order(night, ledger, situation)
  has_resting = jobs.any(job => situation.resting.has(job.flight))
  ready = jobs.filter(job => {
    not situation.resting.has(job.flight) and not situation.running.has(job.flight)
  })

  Plan { queue: Deque.of(ready), has_resting, summary }
}

// Whether each of the jobs is needed by its own group. Others may be needed too.
spec fn has_no_needless_job(jobs: [Job], night: Night, ledger: Ledger) -> Bool {
  every job in jobs {
    night.network.group_of.get(job.flight) is some(group) and is_needed(job, group, night, ledger)
  }
}

// Returns every job that's needed, in the order to attempt them, and a line for the log.
fn work_in_order(night: Night, ledger: Ledger, situation: Situation) -> (List<Job>, Text) {
  proved require ledger.run == night.run
  claim has_stale_first(result.0, night, ledger)
  claim has_named_first(result.0, night, ledger)
  claim has_no_needless_job(result.0, night, ledger)
  claim every group: Text, job: Job {
    if is_needed(job, group, night, ledger) { result.0.has(job) }
  }

  typical = ledger.mean_duration() else first_guess
  places = night.places()
  var candidates = List<Candidate>(), lacking = List<List<Job>>()
  for name, group in night.groups {
    invariant lacking.size == candidates.size
    invariant every position, candidate in candidates {
      jobs = lacking[position]
      jobs.size == candidate.flights.size
        and are_exactly_needed_by(jobs, candidate.group, night, ledger)
        and candidate.is_stale == is_stale(candidate.group, night, ledger)
        and candidate.place == night.place_of(candidate.group)
    }

    invariant every done: Text, job: Job {
      if is_needed(job, done, night, ledger) and not _rest.has(done) {
        any candidate in candidates { candidate.group == done }
      }
    }

    jobs = needed_jobs(name, night, ledger, typical)
    if jobs.is_empty() { continue }

    candidates.push(
      Candidate.new(
        group: name,
        revenue: group.revenue,
        age: age_of(name, night, ledger),
        place: places.get(name),
        flights: jobs.map(job => flight_for(job, ledger, typical, situation)),
        stale_after: night.policy.stale_after,
        budget: situation.budget,
      )
    )

    lacking.push(jobs)
  }

  // A flight that's running takes a job's time, even if its group has been stopped since.
  running = situation.running.keys().map(flight => {
    flight_for(night.job_for(flight), ledger, typical, situation)
  })

  ranked = ranking.rank(candidates, Timetable.new(situation.budget, running))
  all = ranked.turns.map(turn => lacking[turn.candidate][turn.flight])
  prove every at, turn in ranked.turns {
    group = candidates[turn.candidate].group
    is_needed(all[at], group, night, ledger) and night.network.group_of.get(all[at].flight) == group
  } by {
    needed_are_in_group(lacking[turn.candidate], candidates[turn.candidate].group, night, ledger)
  }

  prove every at, turn in ranked.turns {
    is_in_stale_group(all[at], night, ledger) == candidates[turn.candidate].is_stale
  }

  prove every position in 0..candidates.size, flight in 0..lacking[position].size {
    all.has(lacking[position][flight])
  }

  (all, summary_of(candidates, ranked))
}

// Whether these are all of the jobs that the group needs, and no others.
spec fn are_exactly_needed_by(jobs: [Job], group: Text, night: Night, ledger: Ledger) -> Bool {
  every job: Job { jobs.has(job) == is_needed(job, group, night, ledger) }
}

proof fn needed_are_in_group(jobs: [Job], group: Text, night: Night, ledger: Ledger) {
  require are_exactly_needed_by(jobs, group, night, ledger)
  claim every job in jobs { night.network.group_of.get(job.flight) == group }
}

fn needed_jobs(group: Text, night: Night, ledger: Ledger, typical: Duration) -> List<Job> {
  proved require night.groups.has(group)
  claim are_exactly_needed_by(result, group, night, ledger)

  var jobs = night.jobs_to_commit(group, ledger) else return []
  jobs.retain(job => ledger.saved_fare(job) is none)

  // A flight that has crashed goes first, since the rest may be wasted if it's set aside. Then the
  // slowest do, so that the group doesn't end by waiting for one of them.
  jobs.sort_by(job => (-ledger.trouble(job).crashes, -ledger.estimate(job.flight, typical)))
  jobs
}

fn flight_for(job: Job, ledger: Ledger, typical: Duration, situation: Situation) -> Flight {
  elapsed = situation.running.get(job.flight)
  left = ledger.estimate(job.flight, typical) - (elapsed else 0s)
  Flight {
    time: max(left, 0s),
    wait: situation.resting.get(job.flight) else 0s,
    // With one job, every flight runs alone, so this one needs no special plan.
    runs_alone: situation.budget.max_jobs > 1 and ledger.trouble(job).runs_alone,
    is_running: elapsed is not none,
    overrun: max(-left, 0s),
  }
}

fn summary_of(candidates: [Candidate], ranked: Ranking) -> Text {
  stale = candidates.count(candidate => candidate.is_stale)
  unlikely = ranked.is_chosen.count(is_chosen => not is_chosen)
  groups = candidates.size.with_noun("group", "groups")
  "{groups} left, {stale.with_commas()} stale, {unlikely.with_commas()} unlikely to finish"
}

// Returns the age in days of the latest run that has figures for every flight, if any does. So a
// group grows stale while one flight is withheld, though the report falls back on a later run.
fn age_of(group: Text, night: Night, ledger: Ledger) -> Int? {
  proved require ledger.run == night.run and night.groups.has(group)
  claim is_stale(group, night, ledger)
    == (result is none or (result is some(days) and days >= night.policy.stale_after))

  flights = night.groups[group].flights
  run = try ledger.best_run(flights, night.run)
  if flights.any(flight => ledger.figure(flight, run) is none) { return none }
  time.days_between(run, night.run)
}
