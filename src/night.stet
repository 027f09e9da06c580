// Tonight's work, which stays the same until the program restarts.
import ./ledger { Fingerprint, Job, Ledger, Run, Trouble }
import ./network { Group, Network }

pub data Policy {
  stale_after: Int,  // Figures that are this many days old have reached the staleness limit.
  max_crashes: Int,  // A flight that has crashed this often is set aside.
}

pub type Night {
  pub readonly run: Run,
  pub readonly policy: Policy,
  pub readonly network: Network,
  pub readonly groups: Map<Text, Group>,
  // A job for each flight, by the name of its group.
  pub readonly jobs: Map<Text, List<Job>>,
}

pub fn Night.new(
  run: Run,
  policy: Policy,
  take network: Network,
  inputs_of: fn(Str) -> Fingerprint,
) -> Night {
  groups = network.groups()
  var jobs = Map<Text, List<Job>>()
  for name, group in groups {
    jobs[name] = group.flights.map(flight => Job { flight, inputs: inputs_of(flight) })
  }

  Night { run, policy, network, groups, jobs }
}

// Returns the trouble with the group's first flight that has been set aside. Such a group can't be
// finished, so no more time is spent on it.
pub fn Night.set_aside(self, group: Str, ledger: Ledger) -> Trouble? {
  for job in @jobs[group] {
    trouble = ledger.trouble(job)
    if trouble.crashes >= @policy.max_crashes and ledger.saved_fare(job) is none { return trouble }
  }

  none
}
