// Tonight's work, which stays the same until the program restarts.
import ./ledger { Fingerprint, Job, Ledger, Run, Trouble }
import ./network { Group, Network, are_groups_of }

pub data Policy {
  stale_after: Int,  // Figures that are this many days old have reached the staleness limit.
  max_crashes: Int,  // A flight that has crashed this often is set aside.
}

pub type Night {
  pub readonly run: Run,
  pub readonly policy: Policy,
  pub readonly network: Network,
  pub readonly groups: Map<Text, Group>,
  // A job for each flight, by the name of its group.
  pub readonly jobs: Map<Text, List<Job>>,
}
  claim are_groups_of(@groups, @network.group_of)
  claim every name, group in @groups { has_jobs_for(@jobs, name, group.flights) }

pub spec fn has_jobs_for(jobs: Map<Text, List<Job>>, group: Text, flights: [Text]) -> Bool {
  jobs.get(group) is some(list)
    and list.size == flights.size
    and every i in 0..flights.size { list[i].flight == flights[i] }
}

pub fn Night.new(
  run: Run,
  policy: Policy,
  take network: Network,
  inputs_of: fn(Str) -> Fingerprint,
) -> Night {
  claim result.run == run and result.policy == policy and identical(result.network, old network)
  claim every _, jobs in result.jobs {
    every job in jobs { job.inputs == inputs_of(job.flight) }
  }

  groups = network.groups()
  var jobs = Map<Text, List<Job>>()
  for name, group in groups {
    invariant every done, its in groups { _rest.has(done) or has_jobs_for(jobs, done, its.flights) }

    jobs[name] = group.flights.map(flight => Job { flight, inputs: inputs_of(flight) })
  }

  Night { run, policy, network, groups, jobs }
}

// Returns the trouble with the group's first flight that has been set aside. Such a group can't be
// finished, so no more time is spent on it.
pub fn Night.set_aside(self, group: Str, ledger: Ledger) -> Trouble? {
  claim (result is not none) == any job in @jobs[group] { @has_given_up_on(job, ledger) }

  for job in @jobs[group] {
    trouble = ledger.trouble(job)
    if trouble.crashes >= @policy.max_crashes and ledger.saved_fare(job) is none { return trouble }
  }

  none
}

pub spec fn Night.has_given_up_on(self, job: Job, ledger: Ledger) -> Bool {
  ledger.trouble(job).crashes >= @policy.max_crashes and ledger.saved_fare(job) is none
}
