// Chooses among the groups that compete for the same time, and puts the chosen ones in order.
//
// The knapsack proposes sets of groups, as if the jobs' time were one pool. Each set is then tried
// on the timetable in a few orders, and only the groups that end in time there are counted.
import ./knapsack { Item }
import ./timetable { Budget, Flight, Timetable }

pub type Rival {
  pub readonly worth: F64,
  pub readonly flights: List<Flight>,
  earliest_end: Duration,
  longest: Duration,
  queued_work: Duration,  // What its flights would take, apart from those that are running.
}

pub fn Rival.new(worth: F64, take flights: List<Flight>, budget: Budget) -> Rival {
  queued = flights.filter(flight => not flight.is_running)
  Rival {
    worth,
    earliest_end: timetable.earliest_end(flights, budget),
    longest: queued.map(flight => flight.time).max() else 0s,
    queued_work: queued.sum(flight => flight.work(budget)),
    flights,
  }
}

// Returns when the group ends.
pub fn Rival.add_to(self, edit timetable: Timetable) -> Duration {
  max(timetable.add_all(@flights), @earliest_end)
}

// The search stops at sets that hold this many flights between them, but not before this many sets.
const flights_searched = 20_000
const min_sets_searched = 4

// A set of up to this many groups is tried in every order.
const max_permuted = 4

// A group is known by its position in `rivals`. `ahead` has the flights that go before them all.
type Contest { rivals: [Rival], ahead: read Timetable }

// Takes the rivals in their usual order, which is kept if it leaves none at risk. Returns the
// positions of the chosen ones, in the order to attempt them.
pub fn choose(rivals: [Rival], ahead: Timetable) -> List<Int> {
  contest = Contest { rivals, ahead }
  hopeful = List.filled_by(rivals.size, group => group).filter(group => contest.could_end(group))
  if not contest.ends(hopeful).any(end => ahead.budget.is_at_risk(end)) { return hopeful }

  items = hopeful.map(group => Item { value: rivals[group].worth, work: rivals[group].queued_work })
  flights = hopeful.sum(group => rivals[group].flights.size)
  var best = List<Int>()
  for choice in knapsack.best_choices(
    items,
    ahead.room(),
    max(flights_searched / flights, min_sets_searched),
  ) {
    set = choice.map(index => hopeful[index])
    if contest.merit(set) <= contest.merit(best) { break }

    kept = contest.best_order(set)
    best = contest.better(best, kept)

    // A group that didn't fit may have left room for others.
    if kept.size < set.size {
      chosen = Set.of(kept)
      refilled = contest.those_in_time(kept + hopeful.filter(group => not chosen.has(group)))
      best = contest.better(best, contest.made_safe(refilled))
    }
  }

  best
}

fn Contest.could_end(self, group: Int) -> Bool { @ends([group])[0] <= @ahead.budget.time_left }

// Of equally valuable choices, prefer the one that finishes more, and then the quicker one. The sum
// is in one fixed order, so that rounding can't favor another order of the same groups.
fn Contest.merit(self, groups: [Int]) -> (F64, Int, Duration) {
  worth = groups.sorted().sum(group => @rivals[group].worth)
  (worth, groups.size, -groups.sum(group => @rivals[group].queued_work))
}

fn Contest.better(self, take order: List<Int>, take other: List<Int>) -> List<Int> {
  if @merit(other) > @merit(order) { other } else { order }
}

// Returns as much of the set as can be made to end in time.
fn Contest.best_order(self, set: [Int]) -> List<Int> {
  var orders: List<List<Int>> = [set, set.sorted_by(group => -@rivals[group].longest)]
  if set.size <= max_permuted { orders.append(permutations(set)) }

  var best = List<Int>()
  for order in orders {
    best = @better(best, @made_safe(order))
    if best.size == set.size { break }
  }

  best
}

fn permutations(groups: [Int]) -> List<List<Int>> {
  if groups.is_empty() { return [[]] }
  groups.flat_map(first => {
    permutations(groups.filter(group => group != first)).map(rest => [first] + rest)
  })
}

fn Contest.ends(self, order: [Int]) -> List<Duration> {
  var timetable = copy @ahead
  order.map(group => @rivals[group].add_to(edit timetable))
}

// Returns an order in which every group ends in time, and none that's at risk is behind one that's
// worth under half as much. A pass can put other groups at risk, but this ends, since a pass only
// drops groups or moves them behind richer ones.
fn Contest.made_safe(self, take order: List<Int>) -> List<Int> {
  loop {
    previous = replace(edit order, @those_in_time(@protected(order)))
    if order == previous { return order }
  }
}

// Leaves out each group that would end too late, so that it takes no time from those behind it.
fn Contest.those_in_time(self, order: [Int]) -> List<Int> {
  var timetable = copy @ahead, kept = List<Int>()
  for group in order {
    var with_group = copy timetable
    if @rivals[group].add_to(edit with_group) <= timetable.budget.time_left {
      timetable = with_group
      kept.push(group)
    }
  }

  kept
}

// Moves each group to just behind the last one that's at risk and is worth over twice as much.
// Those that move to one place go richest first, since the move may put them at risk themselves.
fn Contest.protected(self, order: [Int]) -> List<Int> {
  // The most that a group at risk is worth, at each position or a later one.
  var at_stake = List.filled(order.size + 1, 0.0)
  for position, end in reverse @ends(order) {
    worth = if @ahead.budget.is_at_risk(end) { @rivals[order[position]].worth } else { 0.0 }
    at_stake[position] = max(worth, at_stake[position + 1])
  }

  var places = List<(Int, F64, Int)>()
  for position, group in order {
    worth = @rivals[group].worth
    last_richer = at_stake.partition_point(stake => stake > 2.0 * worth) - 1
    places.push((max(position, last_richer), -worth, group))
  }

  places.sorted_by(place => (place.0, place.1)).map(place => place.2)
}
