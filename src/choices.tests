// Plans drawn nights, follows each queue as the jobs would, and looks at which groups end in time.
import ./ledger { Ledger, Result }
import ./itineraries { Amount, Itinerary }
import ./network { Network }
import ./planner { Situation }
import ./ranking { Budget }
import ./samples { day, job, night_of }

// A flight takes whole seconds. One with a wait has crashed, and can't start until that's over.
data Flight { seconds: Int, wait: Int = 0 }
data Group { flights: List<Flight>, revenue: Int, is_stale: Bool = false, is_named: Bool = false }
data Airline { groups: List<Group>, jobs: Size, seconds_left: Int }

// A flight's group, and its position there.
type Key = (Int, Int)

fn name_of(key: Key) -> Text { "{key.0.zero_pad(2)}-{key.1.zero_pad(2)}" }

fn Airline.keys_of(self, group: Int) -> List<Key> {
  List.filled_by(@groups[group].flights.size, position => (group, Int(position)))
}

fn Airline.flight(self, key: Key) -> Flight { @groups[key.0].flights[key.1] }

fn Airline.positions(self) -> List<Int> { List.filled_by(@groups.size, position => Int(position)) }

// Last night timed every flight, and committed those of the groups that aren't stale.
fn Airline.ledger(self) -> Ledger {
  var ledger = Ledger.new()
  ledger.apply(:began(day(1)))
  for position, group in @groups {
    results = @keys_of(position).map(key => Result { job: job(name_of(key)), fare: "1" })
    for index, saved in results {
      ledger.apply(:calculated(saved, 1s * group.flights[index].seconds))
    }

    if not group.is_stale { ledger.apply(:committed(results)) }
  }

  ledger.apply(:began(day(2)))
  ledger
}

fn Airline.queue(self) -> List<Key> {
  var itineraries = List<Itinerary>(), resting = Map<Text, Duration>(), first = ""
  for position, group in @groups {
    flights = @keys_of(position).map(name_of)
    if group.is_named { first.add("{flights[0]} ") }
    for index, flight in group.flights {
      if flight.wait > 0 { resting[flights[index]] = 1s * flight.wait }
    }

    revenue = Amount.from_ratio(group.revenue, 1, :half_even) else panic("it's small")
    itineraries.push(Itinerary { name: "{position}", flights, revenue })
  }

  budget = Budget { time_left: 1s * @seconds_left, max_jobs: @jobs }
  night = night_of(2, Network.new(itineraries), first: first)
  keys = @positions().flat_map(position => @keys_of(position))
  planner.plan(night, @ledger(), Situation { budget, resting }).queue.map(queued => {
    keys.first_where(key => name_of(key) == queued.flight) else panic("it's one of the flights")
  })
}

// Returns the second at which each group ends, or none if it has a flight that isn't in the queue.
fn Airline.ends(self, queue: [Key]) -> List<Int?> {
  var free_at = List.filled(@jobs, 0), ends = Map<Key, Int>()
  for key in queue {
    free_at.sort()
    free_at[0] += @flight(key).seconds
    ends[key] = free_at[0]
  }

  @positions().map(group => {
    keys = @keys_of(group)
    if keys.all(key => ends.has(key)) { keys.map(key => ends[key]).max() } else { none }
  })
}

fn Airline.fresh_revenue(self, queue: [Key]) -> Int {
  ends = @ends(queue)
  @positions().sum(group => {
    if ends[group] is some(end) and end <= @seconds_left { @groups[group].revenue } else { 0 }
  })
}

// Returns the most that any choice of these groups could earn, behind the flights in `ahead`.
fn Airline.best_revenue(self, ahead: [Key], groups: [Int]) -> Int {
  group = groups.first() else return @fresh_revenue(ahead)
  max(@best_revenue(ahead, groups[1..]), @best_revenue(ahead + @keys_of(group), groups[1..]))
}

type Count = Int where 1 <= it <= 6
type Revenue = Int where 1 <= it <= 40
type Jobs = Int where 1 <= it <= 4
type Seconds = Int where 1 <= it <= 12

test "whatever a stale or named group can't use goes to the groups that are most worth it" (
  rivals: [(Count, Revenue); 4],
  are_resting: [Bool; 2],
  jobs: Jobs,
  seconds_left: Seconds,
) {
  // Each of its flights is far too long, or has a retry that's due too late.
  hopeless = Group {
    flights: are_resting.map(rests => {
      if rests { Flight { seconds: 3, wait: seconds_left } } else { Flight { seconds: 99 } }
    }),
    revenue: 1,
    is_stale: each(true, false),
  }

  groups = [Group { ..hopeless, is_named: not hopeless.is_stale or each(true, false) }]
    + rivals.map(((count, revenue)) => Group {
      flights: List.filled(count, Flight { seconds: 1 }),
      revenue,
    })

  airline = Airline { groups, jobs, seconds_left }
  ahead = airline.keys_of(0).filter(key => airline.flight(key).wait == 0)
  queue = airline.queue()
  expect queue[..ahead.size] == ahead
  expect airline.fresh_revenue(queue) == airline.best_revenue(ahead, [1, 2, 3, 4])
}
