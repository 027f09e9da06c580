import ./itineraries
import ./samples { Route, network_of, network_of_routes, reachable_from }

test "a chain of connections is one group, whose revenue counts each itinerary once" {
  expect network_of(["D B", "E", "C A", "B C"]).groups().values() == [
    Group { name: "A", flights: ["A", "B", "C", "D"], revenue: 300.0, itineraries: [0, 2, 3] },
    Group { name: "E", flights: ["E"], revenue: 100.0, itineraries: [1] },
  ]
}

test "a flight's group is all that it connects to, and no more" (routes: List<Route>) {
  few = routes.first_items(6)
  network = network_of_routes(few)
  groups = network.groups()
  for flight in few.flat_map(route => route.flights()) {
    expect groups[network.group_of[flight]].flights == reachable_from(flight, few)
  }
}

// The rows are those of an itineraries file, and the flights are in A's group.
fn share_of(flights: Str, rows: Str) -> Int {
  all = itineraries.parse("itinerary,flights,revenue\n{rows}") catch e { panic("{e.message}") }
  network = Network.new(all)
  network.share(network.groups()["A"], flights.words().map(flight => copy flight))
}

test "a share counts each itinerary once, and only its own group's revenue" {
  rows = "A,A,450\nB,B,300\nAB,A B,150\nAX,A X,40\nX,X,30\nXY,X Y,10\nBY,B Y,20\nC,C,50"
  (flights, expected) = each(("X", 8), ("Y", 3), ("X Y", 10), ("A B X Y", 100))
  expect share_of(flights, rows) == expected
}

test "a share is exact, and then rounded up" {
  expect share_of("X", "A,A,900\nAX,A X,100") == 10
  expect share_of("X", "A,A,900\nAX,A X,100.0001") == 11
  expect share_of("X", "A,A,93\nAX,A X,7") == 7
  expect share_of("X", "A,A,900000000000000\nAX,A X,0.0001") == 1
  expect share_of("X", "A,A,900\nAX,A X,0") == 0
}

test "a share is exact even if the group's revenue is more than an amount can hold" {
  rows = List.filled_by(9, i => Text("A{i},A,900000000000000\n")).join("")
  expect share_of("X", "{rows}AX,A X,900000000000000") == 10
  expect share_of("X", "{rows}AX,A X,900000000000000.0001") == 11
}

test "in a group with no revenue, any share is 100" {
  expect share_of("X", "A,A,0\nAX,A X,0\nC,C,50") == 100
}
