import ./samples { Route, network_of, network_of_routes, reachable_from }

test "a chain of connections is one group, whose revenue counts each itinerary once" {
  expect network_of(["D B", "E", "C A", "B C"]).groups().values() == [
    Group { name: "A", flights: ["A", "B", "C", "D"], revenue: 300.0 },
    Group { name: "E", flights: ["E"], revenue: 100.0 },
  ]
}

test "a flight's group is all that it connects to, and no more" (routes: List<Route>) {
  few = routes.first_items(6)
  network = network_of_routes(few)
  groups = network.groups()
  for flight in few.flat_map(route => route.flights()) {
    expect groups[network.group_of[flight]].flights == reachable_from(flight, few)
  }
}
