// Writes the list that phones are sent.
import ./balance { Balance }
import ./item { Aisle, Item }
import ./names { Name }
import ./state { State }

pub fn text_of(state: State) -> Text {
  var lines = List<Text>()
  for (name, item) in in_aisle_order(state.items.all().to_list()) {
    for measure in item.lines() {
      line = balance.of_line(item, measure)
      if line.to_buy > 0 { lines.push(buy_line(name, item.aisle, line)) }
    }
  }

  block("LIST", lines)
}

// Items with no aisle come last. The sort is stable, so each aisle stays in the order of its names.
fn in_aisle_order(take items: List<(Name, Item)>) -> List<(Name, Item)> {
  items.sort_by(((_, item)) => place_of(item))
  items
}

fn place_of(item: Item) -> Int {
  if item.aisle is some(number) { number } else { Int.max_value() }
}

fn buy_line(name: Name, aisle: Aisle?, line: Balance) -> Text {
  packages: Text = if line.is_packaged { "{line.to_buy} x {line.step.text()}" } else { "loose" }
  place: Text = if aisle is some(number) { "aisle {number}" } else { "no aisle" }
  "BUY {line.step.text_times(line.to_buy)} {name}, {packages}, {place}"
}

// A heading with a count, and then that many lines.
pub fn block(heading: Str, lines: [Text]) -> Text {
  var text = "{heading} {lines.size}\n"
  for line in lines { text.add("{line}\n") }
  text
}
