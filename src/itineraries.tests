const header = "itinerary,flights,revenue\n"

fn problem_with(rows: Str) -> Text {
  _ = parse(header + rows) catch e { return e.message }
  "none"
}

fn problem_with_demand(text: Str) -> Text {
  var all = parse(header + "a,A1,1\n")
  add_demand(edit all, text) catch e { return e.message }
  "none"
}

test "itineraries are read in order of name, with their changes in demand" {
  var all = parse("revenue,note,flights,itinerary\r\n 20.5 ,x,A1  B2,via\r\n0,,A1,direct\r\n")
  add_demand(edit all, "itinerary,change\nvia,-3.25\n")
  expect all == [
    Itinerary { name: "direct", flights: ["A1"], revenue: 0 },
    Itinerary { name: "via", flights: ["A1", "B2"], revenue: 20.5, demand_change: -3.25 },
  ]
}

test "a mistake in the itineraries is refused, with its line" {
  expect problem_with("") == "it has no itineraries"
  expect problem_with(",A1,1\n") == "line 2: the itinerary has no name"
  expect problem_with("a,A1,1\na,B2,1\n") == "line 3: a is listed twice"
  expect problem_with("a, ,1\n") == "line 2: the itinerary has no flights"
  expect problem_with("a,A1;B2,1\n") == "line 2: A1;B2 isn't a flight's name"
  expect problem_with("a,A1 B2 A1,1\n") == "line 2: A1 is flown twice"
  expect problem_with("a,A1,-1\n") == "line 2: the revenue is negative"
  expect problem_with("a,A1,lots\n").starts_with("line 2")
  expect problem_with("a,A1\n").starts_with("line 2")
}

test "a mistake in the demand is refused, and a night with no changes isn't" {
  expect problem_with_demand("itinerary,change\n") == "none"
  expect problem_with_demand("") == "line 1: there's no column named itinerary"
  expect problem_with_demand("itinerary,change\nb,1\n") == "line 2: there's no itinerary named b"
  expect problem_with_demand("itinerary,change\na,1\na,2\n") == "line 3: a is listed twice"
}

test "damaged input is read or refused, and never panics" (position: u8, inserted: Text) {
  valid = "a,A1 B2,10.5\n\"b\",B2,3\n"
  at = Int(position) % valid.size
  _ = problem_with("{valid[..at]}{inserted}{valid[at + 1..]}")
}
