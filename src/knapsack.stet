// Proposes the most valuable work that fits in a given time.
//
// Taking the best value per second isn't enough, since one small group can then crowd out a hub
// that's worth far more. So every combination of the most valuable items is tried, and only the
// room that each one leaves is filled in that way. The first choice falls short of the best
// possible by no more than the value of one of the lesser items.

pub data Item { value: F64, work: Duration }

const searched_items = 10

pub fn Item.value_per_second(self) -> F64 {
  if @work <= 0s { F64.infinity() } else { @value / @work.float_seconds() }
}

data Choice { positions: List<Size> = [], value: F64 = 0.0, room: Duration }

// Returns up to `count` choices, with the best first. Each has its items' positions, in order.
pub fn best_choices(items: [Item], room: Duration, count: Size) -> List<List<Size>> {
  var positions = List<Size>()
  for position, item in items {
    if item.work <= room { positions.push(position) }
  }

  positions.sort_by(position => -items[position].value)
  var lesser = positions.split_off(min(searched_items, positions.size))
  lesser.sort_by(position => -items[position].value_per_second())

  var combinations: List<Choice> = [Choice { room }]
  for position in positions {
    combinations.append(combinations.filter_map(choice => {
      var larger = copy choice
      if larger.add_if_it_fits(position, items[position]) { larger } else { none }
    }))
  }

  // Only the best are kept once they're filled, since there may be very many lesser items.
  var ranked = combinations.map(choice => (choice.filled(lesser, items).merit(), choice))
  ranked.sort_with((a, b) => a.0 > b.0)
  ranked.first_items(count).map(((_, choice)) => choice.filled(lesser, items).positions.sorted())
}

fn Choice.filled(self, lesser: [Size], items: [Item]) -> Choice {
  var choice = copy self
  for position in lesser { _ = choice.add_if_it_fits(position, items[position]) }
  choice
}

// Of equally valuable choices, prefer the one that finishes more, and then the quicker one.
fn Choice.merit(self) -> (F64, Int, Duration) { (@value, @positions.size, @room) }

fn Choice.add_if_it_fits(edit self, position: Size, item: Item) -> Bool {
  if item.work > @room { return false }
  @positions.push(position)
  @value += item.value
  @room -= item.work
  true
}
