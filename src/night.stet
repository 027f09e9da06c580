// Tonight's work, which stays the same until the program restarts.
import ./ledger { Fingerprint, Job, Run }
import ./network { Group, Network }

pub type Night {
  pub readonly run: Run,
  pub readonly network: Network,
  pub readonly groups: Map<Text, Group>,
  // A job for each flight, by the name of its group.
  pub readonly jobs: Map<Text, List<Job>>,
}

pub fn Night.new(run: Run, take network: Network, inputs_of: fn(Str) -> Fingerprint) -> Night {
  groups = network.groups()
  var jobs = Map<Text, List<Job>>()
  for name, group in groups {
    jobs[name] = group.flights.map(flight => Job { flight, inputs: inputs_of(flight) })
  }

  Night { run, network, groups, jobs }
}
