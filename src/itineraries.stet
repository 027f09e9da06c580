// Reads the two input files: the itineraries, and the changes in demand for them.
import csv

pub type Amount = Decimal(4)

// An amount is stored as a whole number of units, each of which is one in its last decimal place.
const units_in_one = 10.pow(Amount.places)

pub fn to_float(amount: Amount) -> F64 { F64(amount.units) / F64(units_in_one) }

pub data Itinerary { name: Text, flights: List<Text>, revenue: Amount, demand_change: Amount = 0 }

// What's wrong with an input file.
pub data Invalid { message: Text }

data ItineraryRow is csv.Csv { itinerary: Text, flights: Text, revenue: Amount }
data DemandRow is csv.Csv { itinerary: Text, change: Amount }

// Returns the itineraries in order of name, so that the order of the rows changes nothing.
pub fn parse(text: Str) -> List<Itinerary> {
  var all = List<Itinerary>(), names = Set<Text>()
  each_row<ItineraryRow>(text, (line, row) => {
    if row.itinerary.is_blank() { fail invalid_at(line, "the itinerary has no name") }
    if not names.add(row.itinerary) { fail invalid_at(line, "{row.itinerary} is listed twice") }
    if row.revenue < 0 { fail invalid_at(line, "the revenue is negative") }
    flights = parse_flights(line, row.flights)
    all.push(Itinerary { name: row.itinerary, flights, revenue: row.revenue })
  })

  // A failed export mustn't replace the morning's output with an empty one.
  if all.is_empty() { fail Invalid { message: "it has no itineraries" } }
  all.sort_by(itinerary => itinerary.name[..])
  all
}

// Sets the change in demand of each itinerary that the text lists.
pub fn add_demand(edit all: [Itinerary], text: Str) {
  var positions = Map<Text, Int>(), changed = Set<Text>()
  for position, itinerary in all { positions[itinerary.name] = position }

  each_row<DemandRow>(text, (line, row) => {
    position = positions.get(row.itinerary)
      else fail invalid_at(line, "there's no itinerary named {row.itinerary}")
    if not changed.add(row.itinerary) { fail invalid_at(line, "{row.itinerary} is listed twice") }
    all[position].demand_change = row.change
  })
}

fn parse_flights(line: Int, cell: Str) -> List<Text> {
  var flights = List<Text>(), seen = Set<Text>()
  for flight in cell.words() {
    if not is_flight_name(flight) { fail invalid_at(line, "{flight} isn't a flight's name") }
    if not seen.add(flight) { fail invalid_at(line, "{flight} is flown twice") }
    flights.push(flight)
  }

  if flights.is_empty() { fail invalid_at(line, "the itinerary has no flights") }
  flights
}

// This is strict so that a connection with the wrong separator, such as "A1;B2", isn't taken for
// one flight.
fn is_flight_name(word: Str) -> Bool {
  word.bytes.all(c => c.is_letter() or c.is_digit() or c is '-' | '_' | '.' | '/' | ':')
}

fn each_row<Row: csv.Csv + Owned>(text: Str, handle: fn(Int, Row) fails Invalid) {
  {
    var reader = csv.named_reader(text, ',')
    for column in csv.column_names<Row>() {
      if not reader.names.has(column) { fail invalid_at(1, "there's no column named {column}") }
    }

    while reader.next() {
      handle(reader.line, reader.decode<Row>(csv.RecordOptions { trim_cells: true }))
    }
  } catch e {
    fail match e {
      Invalid(invalid) => invalid
      csv.ParseError(cause) => invalid_at(cause.line, "{cause.kind.message()}")
      csv.RecordError(cause) => invalid_at(cause.line, "{cause.column} {cause.message}")
    }
  }
}

fn invalid_at(line: Int, problem: Str) -> Invalid { Invalid { message: "line {line}: {problem}" } }
