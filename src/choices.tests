// Plans drawn nights, follows each queue as the jobs would, and looks at which groups end in time.
import ./ledger { Ledger, Result }
import ./itineraries { Amount, Itinerary }
import ./network { Network }
import ./planner { Situation }
import ./samples { day, job, night_of }
import ./timetable { Budget }

// A flight takes whole seconds. One with a wait has crashed, and can't start until that's over.
data Flight { seconds: Int, wait: Int = 0, was_killed: Bool = false }
data Group { flights: List<Flight>, revenue: Int, is_stale: Bool = false, is_named: Bool = false }
data Airline { groups: List<Group>, jobs: Size, seconds_left: Int }

// A flight's group, and its position there.
type Key = (Int, Int)

fn name_of(key: Key) -> Text { "{key.0.zero_pad(2)}-{key.1.zero_pad(2)}" }

fn Airline.keys_of(self, group: Int) -> List<Key> {
  List.filled_by(@groups[group].flights.size, position => (group, Int(position)))
}

fn Airline.flight(self, key: Key) -> Flight { @groups[key.0].flights[key.1] }

fn Airline.positions(self) -> List<Int> { List.filled_by(@groups.size, position => Int(position)) }

// Last night timed every flight, and committed those of the groups that aren't stale.
fn Airline.ledger(self) -> Ledger {
  var ledger = Ledger.new()
  ledger.apply(:began(day(1)))
  for position, group in @groups {
    results = @keys_of(position).map(key => Result { job: job(name_of(key)), fare: "1" })
    for index, saved in results {
      ledger.apply(:calculated(saved, 1s * group.flights[index].seconds))
    }

    if not group.is_stale { ledger.apply(:committed(results)) }
  }

  ledger.apply(:began(day(2)))
  for key in @positions().flat_map(group => @keys_of(group)) {
    if @flight(key).was_killed { ledger.apply(:started(job(name_of(key)))) }
  }

  // Another flight went down with them, so none is blamed.
  ledger.apply(:started(job("other")))
  ledger.apply(:began(day(2)))
  ledger
}

// Returns the queue, and how many groups the plan counts on.
fn Airline.plan(self) -> (List<Key>, Int) {
  var itineraries = List<Itinerary>(), resting = Map<Text, Duration>(), first = ""
  for position, group in @groups {
    flights = @keys_of(position).map(name_of)
    if group.is_named { first.add("{flights[0]} ") }
    for index, flight in group.flights {
      if flight.wait > 0 { resting[flights[index]] = 1s * flight.wait }
    }

    revenue = Amount.from_ratio(group.revenue, 1, :half_even) else panic("it's small")
    itineraries.push(Itinerary { name: "{position}", flights, revenue })
  }

  budget = Budget { time_left: 1s * @seconds_left, max_jobs: @jobs }
  night = night_of(2, Network.new(itineraries), first: first)
  keys = @positions().flat_map(position => @keys_of(position))
  planned = planner.plan(night, @ledger(), Situation { budget, resting })
  queue = planned.queue.map(queued => {
    keys.first_where(key => name_of(key) == queued.flight) else panic("it's one of the flights")
  })

  unlikely = planned.summary.words().get(5)?.to_int() else panic("the summary has that count")
  (queue, @groups.size - unlikely)
}

// Follows the queue a second at a time, as the runner would. Returns when each flight starts.
fn Airline.starts(self, queue: [Key]) -> List<Int> {
  var starts = List<Int>(), now = 0, running = List<(Flight, Int)>()
  for key in queue {
    flight = @flight(key)
    loop {
      running.retain(((_, end)) => end > now)
      can_share = not flight.was_killed and not running.any(((other, _)) => other.was_killed)
      if running.is_empty() or (can_share and running.size < @jobs) { break }
      now += 1
    }

    starts.push(now)
    running.push((flight, now + flight.seconds))
  }

  starts
}

// Returns the second at which each group ends, or none if it has a flight that isn't in the queue.
fn Airline.ends(self, queue: [Key]) -> List<Int?> {
  var ends = Map<Key, Int>()
  for index, start in @starts(queue) { ends[queue[index]] = start + @flight(queue[index]).seconds }
  @positions().map(group => {
    keys = @keys_of(group)
    if keys.all(key => ends.has(key)) { keys.map(key => ends[key]).max() } else { none }
  })
}

fn Airline.fresh_groups(self, queue: [Key]) -> List<Int> {
  ends = @ends(queue)
  @positions().filter(group => ends[group] is some(end) and end <= @seconds_left)
}

fn Airline.fresh_revenue(self, queue: [Key]) -> Int {
  @fresh_groups(queue).sum(group => @groups[group].revenue)
}

// Returns the most that any choice of these groups could earn, behind the flights in `ahead`.
fn Airline.best_revenue(self, ahead: [Key], groups: [Int]) -> Int {
  group = groups.first() else return @fresh_revenue(ahead)
  max(@best_revenue(ahead, groups[1..]), @best_revenue(ahead + @keys_of(group), groups[1..]))
}

type Count = Int where 1 <= it <= 6
type Revenue = Int where 1 <= it <= 40
type Jobs = Int where 1 <= it <= 4
type Seconds = Int where 1 <= it <= 12

test "whatever a stale or named group can't use goes to the groups that are most worth it" (
  rivals: [(Count, Revenue); 4],
  are_resting: [Bool; 2],
  jobs: Jobs,
  seconds_left: Seconds,
) {
  // Each of its flights is far too long, or has a retry that's due too late.
  hopeless = Group {
    flights: are_resting.map(rests => {
      if rests { Flight { seconds: 3, wait: seconds_left } } else { Flight { seconds: 99 } }
    }),
    revenue: 1,
    is_stale: each(true, false),
  }

  groups = [Group { ..hopeless, is_named: not hopeless.is_stale or each(true, false) }]
    + rivals.map(((count, revenue)) => Group {
      flights: List.filled(count, Flight { seconds: 1 }),
      revenue,
    })

  airline = Airline { groups, jobs, seconds_left }
  ahead = airline.keys_of(0).filter(key => airline.flight(key).wait == 0)
  (queue, _) = airline.plan()
  expect queue[..ahead.size] == ahead
  expect airline.fresh_revenue(queue) == airline.best_revenue(ahead, [1, 2, 3, 4])
}

// The flights take from 1 to 4 s, and the revenues are far enough apart for any rule to matter.
type Length = Int where 1 <= it <= 4
type Rank = Int where 1 <= it <= 6
data Drawn { first: Length, others: [Length?; 3], rank: Rank }

// Which flights were killed, as positions among all of the groups'.
type Kills = [u8?; 4]

fn Drawn.group(self) -> Group {
  lengths = ([@first] + @others.filter_map(length => length)).sorted_by(length => -length)
  Group { flights: lengths.map(seconds => Flight { seconds }), revenue: @rank * @rank }
}

// A group's killed flights go first, and then the slowest.
fn Airline.after(self, kills: Kills) -> Airline {
  var airline = copy self
  keys = @positions().flat_map(group => @keys_of(group))
  for kill in kills.filter_map(kill => kill) {
    (group, position) = keys[kill % keys.size]
    airline.groups[group].flights[position].was_killed = true
  }

  for edit group in airline.groups { group.flights.sort_by(flight => not flight.was_killed) }
  airline
}

// Whether a group worth under half as much goes ahead of one that ends in time, but wouldn't if
// the flights were a tenth slower. Neither staleness nor a name may be the reason.
fn Airline.takes_a_risk(self, queue: [Key]) -> Bool {
  ends = @ends(queue)
  @fresh_groups(queue).any(position => {
    group = @groups[position]
    last = queue.find_last_where(key => key.0 == position) else panic("it's fresh")
    11 * (ends[position] else panic("it's fresh")) > 10 * @seconds_left
      and queue[..last].any(key => {
        other = @groups[key.0]
        2 * other.revenue < group.revenue
          and other.is_stale == group.is_stale
          and not other.is_named
      })
  })
}

// Tries every order of every choice of the groups that takes no such risk.
fn Airline.best_safe_revenue(self, ahead: [Key], groups: [Int]) -> Int {
  var best = if @takes_a_risk(ahead) { 0 } else { @fresh_revenue(ahead) }
  for group in groups {
    queue = ahead + @keys_of(group)
    if not @fresh_groups(queue).has(group) { continue }
    best = max(best, @best_safe_revenue(queue, groups.filter(other => other != group)))
  }

  best
}

test "the plan earns as much as any order of the groups that takes no risk" (
  drawn: [Drawn; 4],
  kills: Kills,
  jobs: Jobs,
  seconds_left: Seconds,
) {
  airline = Airline { groups: drawn.map(its => its.group()), jobs, seconds_left }.after(kills)
  expect airline.fresh_revenue(airline.plan().0) >= airline.best_safe_revenue([], [0, 1, 2, 3])
}

type Long = Int where 1 <= it <= 60

test "each group that's counted on finishes, and none that's at risk waits for a far smaller one" (
  drawn: [(Drawn, Bool); 14],
  has_name: Bool,
  kills: Kills,
  jobs: Jobs,
  seconds_left: Long,
) {
  var groups = drawn.map(((its, is_stale)) => Group { ..its.group(), is_stale })
  groups[0].is_named = has_name
  airline = Airline { groups, jobs, seconds_left }.after(kills)
  (queue, counted_on) = airline.plan()
  expect airline.fresh_groups(queue).size >= counted_on

  // A group that wasn't chosen may be lucky with the time that's left at the end.
  if airline.fresh_groups(queue).size == counted_on { expect not airline.takes_a_risk(queue) }
}

test "a group that's put at risk by the moves for another's sake is protected too" {
  lengths: List<List<Int>> = [[4, 2], [4, 2], [4, 4, 4, 3], [1, 1, 1, 1]]
  groups = lengths.map(its => {
    Group {
      flights: its.map(seconds => Flight { seconds }),
      revenue: if its.size == 2 { 4 } else { 9 },
    }
  })

  airline = Airline { groups, jobs: 3, seconds_left: 11 }
  expect not airline.takes_a_risk(airline.plan().0)
}

test "with plenty of time, the groups that earn the most for their work go first" (
  drawn: [Drawn; 6],
  jobs: Jobs,
) {
  airline = Airline { groups: drawn.map(its => its.group()), jobs, seconds_left: 999 }
  by_rate = airline.positions().sorted_by(position => {
    group = airline.groups[position]
    -F64(group.revenue) / F64(group.flights.sum(flight => flight.seconds))
  })

  expect airline.plan().0 == by_rate.flat_map(group => airline.keys_of(group))
}

type Several = Int where 2 <= it <= 4

// This doesn't go by the timings, since any flight may hang.
test "with plenty of time, no flight that could go on is left waiting behind a killed one" (
  drawn: [Drawn; 6],
  ahead: Drawn?,
  kills: Kills,
  jobs: Several,
) {
  var airline =
    Airline { groups: drawn.map(its => its.group()), jobs, seconds_left: 999 }.after(kills)
  if ahead is some(its) {
    is_stale = each(true, false)
    airline.groups.push(Group { ..its.group(), is_stale, is_named: not is_stale })
  }

  (queue, _) = airline.plan()
  for index, key in queue {
    has_to_wait = index > 0 and not airline.flight(queue[index - 1]).was_killed
    if airline.flight(key).was_killed and has_to_wait {
      expect queue[index..].all(later => airline.flight(later).was_killed)
    }
  }
}

// On a short night, a killed flight may be needed before others. Its wait still mustn't be wasted.
test "while a killed flight waits, a job stays idle only if no other flight can safely use it" (
  drawn: [(Drawn, Bool); 8],
  kills: Kills,
  jobs: Several,
  seconds_left: Long,
) {
  groups = drawn.map(((its, is_stale)) => Group { ..its.group(), is_stale })
  airline = Airline { groups, jobs, seconds_left }.after(kills)
  (queue, _) = airline.plan()
  starts = airline.starts(queue)
  waiting = queue.find_last_where(key => airline.flight(key).was_killed) else return
  first =
    (queue[..waiting].find_last_where(key => not airline.flight(key).was_killed) else return) + 1
  for later in waiting + 1..queue.size {
    group = airline.groups[queue[later].0]
    moved = queue[..first] + [queue[later]] + queue[first..later] + queue[later + 1..]
    is_free = airline.starts(moved)[first + 1] == starts[first]
    is_allowed = queue[first..later].all(key => {
      other = airline.groups[key.0]
      is_at_risk = airline.ends(queue)[key.0] is some(end) and 11 * end > 10 * seconds_left
      other.is_stale == group.is_stale and not (is_at_risk and other.revenue > 2 * group.revenue)
    })

    expect not (is_free and is_allowed)
  }
}
