// Tonight's work, which stays the same until the program restarts.
import ./ledger { Fingerprint, Job, Ledger, Run, Trouble }
import ./network { Group, Network, are_groups_of }

pub type Percent = Int where 1 <= it <= 99

pub data Policy {
  stale_after: Int,  // Figures that are this many days old have reached the staleness limit.
  max_crashes: Int,  // A flight that has crashed this often is set aside.
  // A group may go without flights whose share of its revenue is at most this.
  withhold_up_to: Percent? = none,
  first: List<Text> = [],  // These flights' groups go ahead of others, in this order.
}

pub type Night {
  pub readonly run: Run,
  pub readonly policy: Policy,
  pub readonly network: Network,
  pub readonly groups: Map<Text, Group>,
  // A job for each flight, by the name of its group.
  pub readonly jobs: Map<Text, List<Job>>,
}
  claim are_groups_of(@groups, @network.group_of)
  claim every name, group in @groups { has_jobs_for(@jobs, name, group.flights) }
  claim every _, group in @groups { @network.has_listed(group) }

pub spec fn has_jobs_for(jobs: Map<Text, List<Job>>, group: Text, flights: [Text]) -> Bool {
  jobs.get(group) is some(list)
    and list.size == flights.size
    and every i in 0..flights.size { list[i].flight == flights[i] }
}

pub fn Night.new(
  run: Run,
  policy: Policy,
  take network: Network,
  inputs_of: fn(Str) -> Fingerprint,
) -> Night {
  claim result.run == run and result.policy == policy and identical(result.network, old network)
  claim every _, jobs in result.jobs {
    every job in jobs { job.inputs == inputs_of(job.flight) }
  }

  groups = network.groups()
  var jobs = Map<Text, List<Job>>()
  for name, group in groups {
    invariant every done, its in groups { _rest.has(done) or has_jobs_for(jobs, done, its.flights) }

    jobs[name] = group.flights.map(flight => Job { flight, inputs: inputs_of(flight) })
  }

  Night { run, policy, network, groups, jobs }
}

// Returns each named group's place, which is where the first of its flights comes among the names.
pub fn Night.places(self) -> Map<Text, Size> {
  claim every group: Text { result.get(group) == @place_of(group) }

  var places = Map<Text, Size>()
  for place, flight in @policy.first {
    if @network.group_of.get(flight) is some(group) and not places.has(group) {
      places[group] = place
    }
  }

  places
}

pub spec fn Night.place_of(self, group: Text) -> Int? {
  @policy.first.find_where(flight => @network.group_of.get(flight) == group)
}

pub fn Night.job_for(self, flight: Str) -> Job {
  jobs = @jobs[@network.group_of[flight]]
  jobs.first_where(job => job.flight == flight) else panic("each of a group's flights has a job")
}

// Returns the group's jobs that have been set aside.
pub fn Night.set_aside(self, group: Str, ledger: Ledger) -> List<Job> {
  claim result == @jobs[group].filter(job => @is_set_aside_spec(job, ledger))

  @jobs[group].filter(job => @is_set_aside(job, ledger))
}

pub fn Night.is_set_aside(self, job: Job, ledger: Ledger) -> Bool {
  claim result == @is_set_aside_spec(job, ledger)

  ledger.saved_fare(job) is none and ledger.trouble(job).crashes >= @policy.max_crashes
}

// A function that's named x_spec states, for the claims, what x has to compute.
pub spec fn Night.is_set_aside_spec(self, job: Job, ledger: Ledger) -> Bool {
  ledger.trouble(job).crashes >= @policy.max_crashes and ledger.saved_fare(job) is none
}

// Returns the jobs that make the group fresh, which are all but those that have been set aside.
// It's none if the group can't go without those, and then no more time is spent on it.
pub fn Night.jobs_to_commit(self, group: Str, ledger: Ledger) -> List<Job>? {
  claim (result is not none) == @goes_on(group, ledger)
  claim if result is some(jobs) {
    jobs == @jobs[group].filter(job => not @is_set_aside_spec(job, ledger))
  }

  if not @can_go_without(group, @set_aside(group, ledger).map(job => job.flight)) { return none }
  @jobs[group].filter(job => not @is_set_aside(job, ledger))
}

// Whether none of the group's flights has been set aside, or all that have are within the limit.
pub spec fn Night.goes_on(self, group: Str, ledger: Ledger) -> Bool {
  flights = @set_aside_flights(group, ledger)
  flights.is_empty() or @is_within_limit(group, flights)
}

pub spec fn Night.set_aside_flights(self, group: Str, ledger: Ledger) -> [Text] {
  @jobs[group].filter(job => @is_set_aside_spec(job, ledger)).map(job => job.flight)
}

pub spec fn Night.is_within_limit(self, group: Str, flights: [Text]) -> Bool {
  @policy.withhold_up_to is some(limit)
    and @network.revenue_of(group) > 0
    and 100 * @network.revenue_over(group, flights) <= limit * @network.revenue_of(group)
}

pub fn Night.can_go_without(self, group: Str, flights: [Text]) -> Bool {
  claim result == (flights.is_empty() or @is_within_limit(group, flights))

  flights.is_empty()
    or (@policy.withhold_up_to is some(limit) and @network.share(@groups[group], flights) <= limit)
}

// Whether tonight's run has committed the group, and has withheld any flight that's set aside.
pub fn Night.is_finished(self, group: Str, ledger: Ledger) -> Bool {
  claim result == @is_finished_spec(group, ledger)

  // The ledger is still on an earlier run if the journal couldn't record the start of tonight's.
  ledger.run == @run
    and @jobs_to_commit(group, ledger) is some(jobs)
    and ledger.is_fresh(jobs)
    and @set_aside(group, ledger).all(job => ledger.figure(job.flight, @run) is none)
}

pub spec fn Night.is_finished_spec(self, group: Str, ledger: Ledger) -> Bool {
  ledger.run == @run
    and @jobs.get(group) is some(jobs)
    and @goes_on(group, ledger)
    and every job in jobs {
      if @is_set_aside_spec(job, ledger) {
        not ledger.has_figure(job.flight, @run)
      } else {
        ledger.has_committed(job, @run)
      }
    }
}
