// An unfinished group, as every step of the plan sees it.
import ./timetable { Budget, Flight }

// The durations are worked out once, since the search asks for them over and over.
pub type Candidate {
  pub readonly group: Text,
  pub readonly is_stale: Bool,
  // Where it comes among the groups that were named with --first, if it's one of them.
  pub readonly place: Size?,
  // Finishing a group is worth more the more revenue it carries, and the older its figures are.
  pub readonly worth: F64,
  pub readonly flights: List<Flight>,  // Those that it still needs, in its own order.

  // All of the jobs' time that it still needs. This decides the usual order, where a running flight
  // counts, since the group isn't finished without it.
  pub readonly work: Duration,
  // The same without its running flights. This decides what fits, since the timetable has already
  // taken their time out of the room that's left.
  pub readonly queued_work: Duration,
  pub readonly longest_queued: Duration,
  pub readonly earliest_end: Duration,
}

// `age` is how many days old its figures will be if it isn't finished, or none if a flight has no
// figure.
pub fn Candidate.new(
  group: Text,
  revenue: F64,
  age: Int?,
  place: Size?,
  take flights: List<Flight>,
  stale_after: Int,
  budget: Budget,
) -> Candidate {
  claim result.is_stale == (age is none or (age is some(days) and days >= stale_after))
  claim result.group == group and result.place == place and result.flights == old flights

  counted_age = age else stale_after
  queued = flights.filter(flight => not flight.is_running)
  Candidate {
    group,
    is_stale: counted_age >= stale_after,
    place,
    worth: revenue * F64(max(counted_age, 1)),
    work: flights.sum(flight => flight.work(budget)),
    queued_work: queued.sum(flight => flight.work(budget)),
    longest_queued: queued.map(flight => flight.time).max() else 0s,
    earliest_end: timetable.earliest_end(flights, budget),
    flights,
  }
}

// Returns its worth for each second of `work`.
pub fn Candidate.rate(self, work: Duration) -> F64 {
  if work <= 0s { F64.infinity() } else { @worth / work.float_seconds() }
}
