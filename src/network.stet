// Forms the groups. Two flights are in one group if a chain of itineraries connects them.
import graph
import ./itineraries { Itinerary }

pub data Group {
  name: Text,               // The name of its first flight.
  flights: List<Text>,      // In order of name.
  revenue: F64,             // This only ranks the groups, so it needn't be exact.
  itineraries: List<Size>,  // Their positions in the network.
}

pub type Network {
  pub readonly itineraries: List<Itinerary>,
  // The name of each flight's group, in order of the flights' names.
  pub readonly group_of: Map<Text, Text>,
}
  // No itinerary is split between groups.
  claim every itinerary in @itineraries { is_in_one_group(itinerary.flights, @group_of) }

pub spec fn is_in_one_group(flights: [Text], group_of: Map<Text, Text>) -> Bool {
  every flight in flights {
    group_of.has(flight) and group_of.get(flight) == group_of.get(flights[0])
  }
}

// Each flight is listed in its own group, and in no other.
pub spec fn are_groups_of(groups: Map<Text, Group>, group_of: Map<Text, Text>) -> Bool {
  has_no_strays(groups, group_of) and every flight, name in group_of { lists(groups, name, flight) }
}

spec fn lists(groups: Map<Text, Group>, name: Text, flight: Text) -> Bool {
  groups.get(name) is some(group) and group.flights.has(flight)
}

spec fn has_no_strays(groups: Map<Text, Group>, group_of: Map<Text, Text>) -> Bool {
  every name, group in groups {
    group.name == name
      and not group.flights.is_empty()
      and every flight in group.flights { group_of.get(flight) == name }
  }
}

pub fn Network.new(take all: List<Itinerary>) -> Network {
  claim result.itineraries == old all

  names = flight_names(all)
  var numbers = Map<Text, Size>()
  for number, name in names { numbers[name] = number }

  firsts = connect(all, numbers).labels(names.size)
  var group_of = Map<Text, Text>()
  for name, number in numbers { group_of[name] = names[firsts[number]] }

  Network { itineraries: all, group_of }
}

fn flight_names(all: [Itinerary]) -> List<Text> {
  var names = Set<Text>()
  for itinerary in all { names.extend(itinerary.flights) }
  names.keys().sorted()
}

fn connect(all: [Itinerary], numbers: Map<Text, Size>) -> graph.UnionFind {
  claim every itinerary in all { is_in_one_set(itinerary.flights, numbers, result) }

  var sets = graph.UnionFind.new()
  for itinerary in all {
    for leg, flight in itinerary.flights {
      invariant is_in_one_set(itinerary.flights[..leg], numbers, sets)

      _ = sets.union(numbers[itinerary.flights[0]], numbers[flight])
    }
  }

  sets
}

spec fn is_in_one_set(flights: [Text], numbers: Map<Text, Size>, sets: graph.UnionFind) -> Bool {
  every flight in flights {
    numbers.get(flight) is some(number)
      and numbers.get(flights[0]) is some(first)
      and sets.smallest_in_set(number) == sets.smallest_in_set(first)
  }
}

pub spec fn Network.has_listed(self, group: Group) -> Bool {
  group.itineraries == @positions_in(group.name, @itineraries.size)
}

// The positions of the group's itineraries, among the first `count`.
spec fn Network.positions_in(self, group: Text, count: Int) -> [Int] {
  claim every position in result { 0 <= position < @itineraries.size }

  if not (0 < count <= @itineraries.size) { return [] }
  before = @positions_in(group, count - 1)
  if @is_in(@itineraries[count - 1], group) { before + [count - 1] } else { before }
}

spec fn Network.is_in(self, itinerary: Itinerary, group: Text) -> Bool {
  itinerary.flights.first() is some(flight) and @group_of.get(flight) == group
}

// Returns the groups by name, in order of name.
pub fn Network.groups(self) -> Map<Text, Group> {
  claim are_groups_of(result, @group_of)
  claim every _, group in result { @has_listed(group) }

  var groups = Map<Text, Group>()
  for flight, name in @group_of {
    invariant has_no_strays(groups, @group_of)
    invariant every done, its in @group_of { _rest.has(done) or lists(groups, its, done) }
    invariant every _, group in groups { group.itineraries.is_empty() }

    empty = Group { name, flights: [], revenue: 0.0, itineraries: [] }
    groups.get_or_insert(name, empty).flights.push(flight)
  }

  for position, itinerary in @itineraries {
    invariant are_groups_of(groups, @group_of)
    invariant every name, its in groups { its.itineraries == @positions_in(name, position) }

    edit group = groups[@group_of[itinerary.flights[0]]]
    group.revenue += itineraries.to_float(itinerary.revenue)
    group.itineraries.push(position)
  }

  groups
}

pub spec fn Network.revenue_of(self, group: Text) -> Int {
  @itineraries.sum(itinerary => if @is_in(itinerary, group) { itinerary.revenue.units } else { 0 })
}

// The revenue of the group's itineraries that use any of these flights.
pub spec fn Network.revenue_over(self, group: Text, flights: [Text]) -> Int {
  @itineraries.sum(itinerary => if @is_in(itinerary, group) {
    earned_over(itinerary, flights)
  } else {
    0
  })
}

spec fn earned_over(itinerary: Itinerary, flights: [Text]) -> Int {
  if any flight in itinerary.flights { flights.has(flight) } { itinerary.revenue.units } else { 0 }
}

// Returns the revenue of the itineraries that use any of these flights of the group, as a
// percentage of the group's, rounded up.
pub fn Network.share(self, group: Group, flights: [Text]) -> Int {
  proved require @has_listed(group)
  spec all = @revenue_of(group.name)
  claim if all > 0 {
    (result - 1) * all < 100 * @revenue_over(group.name, flights) <= result * all
  } else {
    result == 100
  }

  chosen = Set.of(flights)
  var part: i128 = 0, whole: i128 = 0
  for done, position in group.itineraries {
    invariant whole == group.itineraries[..done].sum(at => @itineraries[at].revenue.units)
    invariant part == group.itineraries[..done].sum(at => earned_over(@itineraries[at], flights))

    itinerary = @itineraries[position]
    whole += itinerary.revenue.units
    if itinerary.flights.any(flight => chosen.has(flight)) { part += itinerary.revenue.units }
  }

  proof sum_over_positions(
    self,
    group.name,
    @itineraries.size,
    itinerary => itinerary.revenue.units,
  )
  proof sum_over_positions(
    self,
    group.name,
    @itineraries.size,
    itinerary => earned_over(itinerary, flights),
  )
  if whole > 0 { Int((100 * part + whole - 1).floor_div(whole)) } else { 100 }
}

proof fn sum_over_positions(
  network: Network,
  group: Text,
  count: Int,
  amount: fn(Itinerary) -> Int,
) {
  require 0 <= count <= network.itineraries.size
  claim network.positions_in(group, count).sum(at => amount(network.itineraries[at]))
    == network.itineraries[..count].sum(itinerary => if network.is_in(itinerary, group) {
      amount(itinerary)
    } else {
      0
    })

  if count > 0 { sum_over_positions(network, group, count - 1, amount) }
}
