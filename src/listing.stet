// Writes the list that phones are sent.
import ./balance { Balance }
import ./names { Name }
import ./state { State }

pub fn text_of(state: State) -> Text {
  var lines = List<Text>()
  for (name, item) in state.items.all().to_list() {
    for measure in item.lines() {
      line = balance.of_line(item, measure)
      if line.to_buy > 0 { lines.push(buy_line(name, line)) }
    }
  }

  block("LIST", lines)
}

fn buy_line(name: Name, line: Balance) -> Text {
  packages: Text = if line.is_packaged { "{line.to_buy} x {line.step.text()}" } else { "loose" }
  "BUY {line.step.text_times(line.to_buy)} {name}, {packages}"
}

// A heading with a count, and then that many lines.
pub fn block(heading: Str, lines: [Text]) -> Text {
  var text = "{heading} {lines.size}\n"
  for line in lines { text.add("{line}\n") }
  text
}
