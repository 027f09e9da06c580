// Turns the ledger into a queue of flights, by weighing each group's staleness and the work that
// it has left against the time that remains.
import time
import ./ledger { Job, Ledger }
import ./night { Night }
import ./ranking { Budget, Candidate }

pub data Situation {
  budget: Budget,
  running: Map<Text, Duration> = Map(),  // How long each running flight has taken so far.
  resting: Set<Text> = Set(),            // The flights that crashed too recently to be retried.
}

pub data Plan {
  queue: Deque<Job> = Deque(),
  has_resting: Bool = false,  // Whether a flight that's needed was left out while it rests.
  summary: Text = "",
}

// Until a flight has been timed, any guess will do, since it's the same for all of them.
const first_guess = 1s

pub fn plan(night: Night, ledger: Ledger, situation: Situation) -> Plan {
  typical = ledger.mean_duration() else first_guess
  var candidates = List<Candidate>(), lacking = Map<Text, List<Job>>()
  for name, group in night.groups {
    var jobs = night.jobs[name].filter(job => ledger.saved_fare(job) is none)
    if jobs.is_empty() or night.set_aside(name, ledger) is not none { continue }

    // A flight that has crashed goes first, since the rest are wasted if it's set aside. Then the
    // slowest do, so that the group doesn't end by waiting for one of them.
    jobs.sort_by(job => (-ledger.trouble(job).crashes, -ledger.estimate(job.flight, typical)))
    times = jobs.map(job => {
      max(ledger.estimate(job.flight, typical) - (situation.running.get(job.flight) else 0s), 0s)
    })

    candidates.push(Candidate {
      group: name,
      revenue: group.revenue,
      age: age_of(group.flights, night, ledger),
      work: times.sum(),
      longest: times.max() else panic("the group lacks a flight"),
    })

    lacking[name] = jobs
  }

  ranked = ranking.rank(candidates, night.policy.stale_after, situation.budget)
  stale = candidates.count(candidate => candidate.is_stale(night.policy.stale_after))
  unlikely = ranked.count(entry => entry.outlook is :unlikely)
  groups = ranked.size.with_noun("group", "groups")

  var planned = Plan {
    summary: "{groups} left, {stale.with_commas()} stale, {unlikely.with_commas()} unlikely to finish",
  }

  for entry in ranked {
    for job in lacking[entry.candidate.group] {
      if situation.resting.has(job.flight) {
        planned.has_resting = true
      } else if not situation.running.has(job.flight) {
        planned.queue.push_back(job)
      }
    }
  }

  planned
}

// Returns the age in days of the figures that the report would fall back on, or none if they
// wouldn't cover every flight.
fn age_of(flights: [Text], night: Night, ledger: Ledger) -> Int? {
  run = try ledger.best_run(flights)
  if flights.any(flight => ledger.figure(flight, run) is none) { return none }
  time.days_between(run, night.run)
}
