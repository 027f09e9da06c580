// Forms the groups. Two flights are in one group if a chain of itineraries connects them.
import graph
import ./itineraries { Itinerary }

pub data Group {
  name: Text,               // The name of its first flight.
  flights: List<Text>,      // In order of name.
  revenue: F64,             // This only ranks the groups, so it needn't be exact.
  itineraries: List<Size>,  // Their positions in the network.
}

pub type Network {
  pub readonly itineraries: List<Itinerary>,
  // The name of each flight's group, in order of the flights' names.
  pub readonly group_of: Map<Text, Text>,
}
  // No itinerary is split between groups.
  claim every itinerary in @itineraries { is_in_one_group(itinerary.flights, @group_of) }

pub spec fn is_in_one_group(flights: [Text], group_of: Map<Text, Text>) -> Bool {
  every flight in flights {
    group_of.has(flight) and group_of.get(flight) == group_of.get(flights[0])
  }
}

// Each flight is listed in its own group, and in no other.
pub spec fn are_groups_of(groups: Map<Text, Group>, group_of: Map<Text, Text>) -> Bool {
  has_no_strays(groups, group_of) and every flight, name in group_of { lists(groups, name, flight) }
}

spec fn lists(groups: Map<Text, Group>, name: Text, flight: Text) -> Bool {
  groups.get(name) is some(group) and group.flights.has(flight)
}

spec fn has_no_strays(groups: Map<Text, Group>, group_of: Map<Text, Text>) -> Bool {
  every name, group in groups {
    group.name == name
      and not group.flights.is_empty()
      and every flight in group.flights { group_of.get(flight) == name }
  }
}

pub fn Network.new(take all: List<Itinerary>) -> Network {
  claim result.itineraries == old all

  names = flight_names(all)
  var numbers = Map<Text, Size>()
  for number, name in names { numbers[name] = number }

  firsts = connect(all, numbers).labels(names.size)
  var group_of = Map<Text, Text>()
  for name, number in numbers { group_of[name] = names[firsts[number]] }

  Network { itineraries: all, group_of }
}

fn flight_names(all: [Itinerary]) -> List<Text> {
  var names = Set<Text>()
  for itinerary in all { names.extend(itinerary.flights) }
  names.keys().sorted()
}

fn connect(all: [Itinerary], numbers: Map<Text, Size>) -> graph.UnionFind {
  claim every itinerary in all { is_in_one_set(itinerary.flights, numbers, result) }

  var sets = graph.UnionFind.new()
  for itinerary in all {
    for leg, flight in itinerary.flights {
      invariant is_in_one_set(itinerary.flights[..leg], numbers, sets)

      _ = sets.union(numbers[itinerary.flights[0]], numbers[flight])
    }
  }

  sets
}

spec fn is_in_one_set(flights: [Text], numbers: Map<Text, Size>, sets: graph.UnionFind) -> Bool {
  every flight in flights {
    numbers.get(flight) is some(number)
      and numbers.get(flights[0]) is some(first)
      and sets.smallest_in_set(number) == sets.smallest_in_set(first)
  }
}

// Returns the groups by name, in order of name.
pub fn Network.groups(self) -> Map<Text, Group> {
  claim are_groups_of(result, @group_of)

  var groups = Map<Text, Group>()
  for flight, name in @group_of {
    invariant has_no_strays(groups, @group_of)
    invariant every done, its in @group_of { _rest.has(done) or lists(groups, its, done) }

    empty = Group { name, flights: [], revenue: 0.0, itineraries: [] }
    groups.get_or_insert(name, empty).flights.push(flight)
  }

  for position, itinerary in @itineraries {
    invariant are_groups_of(groups, @group_of)

    edit group = groups[@group_of[itinerary.flights[0]]]
    group.revenue += F64(itinerary.revenue.units) / 10_000.0
    group.itineraries.push(position)
  }

  groups
}

// Returns the revenue of the itineraries that use any of these flights of the group, as a
// percentage of the group's, rounded up.
pub fn Network.share(self, group: Group, flights: [Text]) -> Int {
  chosen = Set.of(flights)
  var part: i128 = 0, whole: i128 = 0
  for position in group.itineraries {
    itinerary = @itineraries[position]
    whole += itinerary.revenue.units
    if itinerary.flights.any(flight => chosen.has(flight)) { part += itinerary.revenue.units }
  }

  if whole == 0 { 100 } else { Int((100 * part + whole - 1) / whole) }
}
