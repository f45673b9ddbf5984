// Writes the list that phones are sent.
import ./quantity { Measure, Quantity }
import ./state { State }

pub fn text_of(state: State) -> Text {
  var lines = List<Text>()
  for (name, item) in state.items.all().to_list() {
    for measure in Measure.all {
      shares = item.shares.filter(share => share.quantity.unit.measure == measure)
      unit = measure.base_unit
      step = Quantity.one(unit).ticks()
      number = (shares.sum(share => i128(share.quantity.ticks())) + step - 1) / step
      if number > 0 { lines.push("BUY {number} {unit.name} {name}") }
    }
  }

  block("LIST", lines)
}

// A heading with a count, and then that many lines.
pub fn block(heading: Str, lines: [Text]) -> Text {
  var text = "{heading} {lines.size}\n"
  for line in lines { text.add("{line}\n") }
  text
}
