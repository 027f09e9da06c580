// Chooses among the groups that compete for the same time, and puts the chosen ones in order.
//
// The knapsack proposes sets of groups, as if the jobs' time were one pool. Each set is then tried
// on the timetable in a few orders, and only the groups that end in time there are counted.
part risk

import ./candidate { Candidate }
import ./knapsack
import ./timetable { Timetable }

// The search stops at sets that hold this many flights between them, but not before this many sets.
const flights_searched = 20_000
const min_sets_searched = 4

// A set of up to this many groups is tried in every order.
const max_permuted = 4

// A group is known by its position in `candidates`. `ahead` has the flights that go before them
// all, and `is_last` says that none has to go after them all.
type Contest { candidates: [Candidate], ahead: read Timetable, is_last: Bool }

// A group's flights that run alone, or its others. The two needn't be next to each other in an
// order.
data Part { group: Int, runs_alone: Bool }

// When a flight starts, and its part's position, which settles a tie.
pub type Slot = (Duration, Int)

pub data Decision { is_chosen: Bool, slots: List<Slot> }

// Adds all of the candidates' flights to the timetable, and returns each candidate's decision. They
// come in their usual order, which is kept if it leaves none at risk and no flight has to run
// alone.
pub fn settle(candidates: [Candidate], edit timetable: Timetable, is_last: Bool) -> List<Decision> {
  ahead = copy timetable
  contest = Contest { candidates, ahead, is_last }
  chosen = contest.choose()
  var decisions = candidates.map(candidate => {
    Decision { is_chosen: false, slots: List.filled(candidate.flights.size, (0s, 0)) }
  })

  for part in chosen { decisions[part.group].is_chosen = true }
  others = contest.groups().filter(group => not decisions[group].is_chosen)
  for position, part in contest.followed_by(chosen, others) {
    edit slots = decisions[part.group].slots
    _ = contest.add(part, edit timetable, (flight, start) => { slots[flight] = (start, position) })
  }

  timetable.hold_back_all()
  decisions
}

fn Contest.groups(self) -> List<Int> { List.filled_by(@candidates.size, group => group) }

fn Contest.choose(self) -> List<Part> {
  hopeful = @groups().filter(group => @ends(@whole([group])).all(end => @is_in_time(end)))
  usual = @in_usual_way(hopeful)
  if not @has_risk(@ends(usual)) { return usual }

  flights = hopeful.sum(group => @candidates[group].flights.size)
  count = max(flights_searched / flights, min_sets_searched)
  var best = List<Part>()
  for set in knapsack.best_choices(@candidates, hopeful, @ahead.room(), count) {
    if @merit(set) <= @merit(groups_in(best)) { break }

    order = @best_order(set)
    kept = Set.of(groups_in(order))
    best = @better(best, order)

    // A group that didn't fit may have left room for others.
    if kept.size < set.size {
      refilled = @those_in_time(order + @whole(hopeful.filter(group => not kept.has(group))))
      best = @better(best, @made_safe(refilled))
    }
  }

  best
}

fn groups_in(order: [Part]) -> List<Int> {
  var groups = order.map(part => part.group).sorted()
  groups.dedup()
  groups
}

// Of equally valuable choices, prefer the one that finishes more, and then the quicker one.
fn Contest.merit(self, groups: [Int]) -> (F64, Int, Duration) {
  worth = groups.sum(group => @candidates[group].worth)
  (worth, groups.size, -groups.sum(group => @candidates[group].queued_work))
}

fn Contest.better(self, take order: List<Part>, take other: List<Part>) -> List<Part> {
  if @merit(groups_in(other)) > @merit(groups_in(order)) { other } else { order }
}

// Returns the groups one after another, each with its flights that run alone first.
fn Contest.whole(self, groups: [Int]) -> List<Part> {
  var parts = List<Part>()
  for group in groups {
    flights = @candidates[group].flights
    if flights.any(flight => flight.runs_alone) { parts.push(Part { group, runs_alone: true }) }
    if flights.any(flight => not flight.runs_alone) {
      parts.push(Part { group, runs_alone: false })
    }
  }

  parts
}

// Returns the groups with all of their flights that run alone at the front, or else at the back.
fn Contest.split(self, groups: [Int], is_alone_last: Bool) -> List<Part> {
  @whole(groups).sorted_by(part => part.runs_alone == is_alone_last)
}

// A flight that runs alone waits for all that are running, and any of those may hang. So it goes
// first if there are none, and otherwise last, unless groups that can't go before it would then
// wait.
fn Contest.in_usual_way(self, groups: [Int]) -> List<Part> {
  @split(groups, @is_last and @ahead.is_shared())
}

// Returns as much of the set as can be made to end in time.
fn Contest.best_order(self, set: [Int]) -> List<Part> {
  longest_first = set.sorted_by(group => -@candidates[group].longest_queued)
  var orders: List<List<Part>> = [@in_usual_way(set), @in_usual_way(longest_first)]
  orders.push_unique(@split(set, false))
  if set.size <= max_permuted {
    orders.append(permutations(set).map(groups => @whole(groups)))
  }

  var best = List<Part>()
  for order in take orders {
    best = @better(best, @made_safe(order))
    if groups_in(best).size == set.size { break }
  }

  best
}

fn permutations(groups: [Int]) -> List<List<Int>> {
  if groups.is_empty() { return [[]] }
  groups.flat_map(first => {
    permutations(groups.filter(group => group != first)).map(rest => [first] + rest)
  })
}

// The groups that weren't chosen get any time that's left, since the estimates may be wrong.
fn Contest.followed_by(self, chosen: [Part], others: [Int]) -> List<Part> {
  if @is_last { return chosen + @split(others, is_alone_last: true) }

  // Later groups have to wait for the others' flights that run alone. So those go as early as is
  // safe.
  parts = @split(others, is_alone_last: false)
  alone = parts.count(part => part.runs_alone)
  early = parts[..alone] + chosen
  if @has_risk(@ends(early)[alone..]) { chosen + parts } else { early + parts[alone..] }
}

// Adds the part's flights that aren't running yet, and returns when the part ends.
fn Contest.add(
  self,
  part: Part,
  edit timetable: Timetable,
  on_start: fn(Int, Duration) = ignore_start,
) -> Duration {
  candidate = @candidates[part.group]
  var end = candidate.earliest_end
  for position, flight in candidate.flights {
    if flight.runs_alone != part.runs_alone or flight.is_running { continue }
    start = timetable.add(flight, candidate.worth)
    on_start(position, start)
    end = max(end, start + flight.time)
  }

  @hold_back_if_at_risk(part.group, end, edit timetable)
  end
}

fn ignore_start(_flight: Int, _start: Duration) {}

fn Contest.ends(self, order: [Part]) -> List<Duration> {
  var timetable = copy @ahead
  order.map(part => @add(part, edit timetable))
}

fn Contest.is_in_time(self, end: Duration) -> Bool { end <= @ahead.budget.time_left }

// Leaves out each group that would end too late, so that it takes no time from those behind it.
fn Contest.those_in_time(self, order: [Part]) -> List<Part> {
  var timetable = copy @ahead, late = Set<Int>()
  for part in order {
    if late.has(part.group) { continue }
    var with_part = copy timetable
    if @is_in_time(@add(part, edit with_part)) {
      timetable = with_part
    } else {
      late.add(part.group)
    }
  }

  order.filter(part => not late.has(part.group))
}
