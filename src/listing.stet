// Writes the list that phones are sent.
//
// Notices are worked out from the state, as the rest is. So a phone that was out of signal misses
// none, and each goes away once it no longer applies.
import ./balance { Balance }
import ./item { Aisle, Item }
import ./names { Name }
import ./state { State }

pub fn text_of(state: State) -> Text {
  var to_buy = List<Text>(), notices = List<Text>()
  for (name, item) in in_aisle_order(state.items.all().to_list()) {
    for measure in item.lines() {
      line = balance.of_line(item, measure)
      if line.to_buy > 0 { to_buy.push(buy_line(name, item.aisle, line)) }
      if state.is_shopping and line.extra > 0 {
        notices.push("EXTRA {line.step.text_times(line.extra)} {name}")
      }

      if line.spare > 0 {
        notices.push(spare_line(name, item.shoppers_of(measure), line))
      }
    }
  }

  block("LIST", to_buy + notices)
}

// Items with no aisle come last. The sort is stable, so each aisle stays in the order of its names.
fn in_aisle_order(take items: List<(Name, Item)>) -> List<(Name, Item)> {
  claim is_permutation(result, old items)
  claim every i in 1..result.size {
    if result[i].1.aisle is some(aisle) {
      result[i - 1].1.aisle is some(earlier) and earlier <= aisle
    }
  }

  items.sort_by(((_, item)) => place_of(item))
  items
}

fn place_of(item: Item) -> Int {
  if item.aisle is some(number) { number } else { Int.max_value() }
}

fn buy_line(name: Name, aisle: Aisle?, line: Balance) -> Text {
  packages: Text = if line.is_packaged { "{line.to_buy} x {line.step.text()}" } else { "loose" }
  place: Text = if aisle is some(number) { "aisle {number}" } else { "no aisle" }
  "BUY {line.step.text_times(line.to_buy)} {name}, {packages}, {place}"
}

fn spare_line(name: Name, shoppers: [Name], line: Balance) -> Text {
  kind = if shoppers.size > 1 { "DOUBLE" } else { "SPARE" }
  "{kind} {line.step.text_times(line.spare)} {name}, {shoppers.join(", ")}"
}

// A heading with a count, and then that many lines.
pub fn block(heading: Str, lines: [Text]) -> Text {
  var text = "{heading} {lines.size}\n"
  for line in lines { text.add("{line}\n") }
  text
}
