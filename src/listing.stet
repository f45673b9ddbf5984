// Writes the list that phones are sent.
//
// Notices are worked out from the state, as the rest is. So a phone that's back in signal gets
// those that still apply, and no others. A trip's notices go when it ends, so a phone that's away
// until after DONE never sees them.
import ./balance { Balance }
import ./item { Aisle, Item, Purchase }
import ./names { Name }
import ./quantity { Measure, Quantity }
import ./state { State }

type Kind = buy | extra | too_much

// One line of the text. Only a notice of too much names the shoppers.
data Entry {
  kind: Kind,
  name: Name,
  aisle: Aisle?,
  measure: Measure,
  amounts: Balance,
  shoppers: List<Name> = [],
  check_off: Quantity? = none,  // What can go back, if that's less than a step.
}

pub fn text_of(state: State) -> Text {
  // Phones get a heading that counts the entries, and then each entry's line.
  claim result.bytes
    == "LIST {entries_of(state).size}\n".bytes
      + entries_of(state).flat_map(entry => "{entry.text()}\n".bytes)

  block("LIST", entries_of(state).map(entry => entry.text()))
}

// ## What the list has

spec fn is_due(item: Item, is_shopping: Bool, measure: Measure, kind: Kind) -> Bool {
  item.line_for(measure) == measure and match kind {
    :buy => balance.of_line(item, measure).to_buy > 0
    :extra => is_shopping and balance.of_line(item, measure).extra > 0
    :too_much =>
      balance.of_line(item, measure).spare > 0 or balance.spare_check_off(item, measure) is not none
  }
}

spec fn times_listed(entries: [Entry], name: Name, measure: Measure, kind: Kind) -> Int {
  entries.count(entry => entry.name == name and entry.measure == measure and entry.kind == kind)
}

spec fn Entry.is_true_of(self, item: Item) -> Bool {
  item.line_for(@measure) == @measure
    and @amounts == balance.of_line(item, @measure)
    and @aisle == item.aisle
    and if @kind == :too_much {
      item.was_bought_by(@measure, @shoppers)
        and @check_off
          == if @amounts.spare > 0 { none } else { balance.spare_check_off(item, @measure) }
    } else {
      true
    }
}

// What's to buy comes before the notices. Each goes by aisle, and ends with what has none.
spec fn may_precede(a: Entry, b: Entry) -> Bool {
  if (a.kind == :buy) != (b.kind == :buy) { return a.kind == :buy }
  later = b.aisle else return true
  a.aisle is some(earlier) and earlier <= later
}

fn entries_of(state: State) -> List<Entry> {
  // **Once each.** Every line and notice that's due is there once, and no other is.
  claim every name: Name {
    every measure: Measure {
      every kind: Kind {
        times_listed(result, name, measure, kind)
          == Int(is_due(state.row(name), state.is_shopping, measure, kind))
      }
    }
  }

  claim every entry in result { entry.is_true_of(state.row(entry.name)) }

  // **Aisle order.**
  claim every i in 1..result.size { may_precede(result[i - 1], result[i]) }

  var entries = List<Entry>()
  names = state.items.all().keys()
  for done, name in names {
    invariant every other: Name {
      every measure: Measure {
        every kind: Kind {
          times_listed(entries, other, measure, kind) == Int(
            names[..done].has(other) and is_due(state.row(other), state.is_shopping, measure, kind)
          )
        }
      }
    }

    invariant every entry in entries { entry.is_true_of(state.row(entry.name)) }

    item = state.item(name)
    add_line(edit entries, name, item, state.is_shopping, :weight)
    add_line(edit entries, name, item, state.is_shopping, :volume)
    add_line(edit entries, name, item, state.is_shopping, :count)
  }

  // The sort is stable, so each aisle stays in the order of its names.
  entries.sort_by_int(entry => entry.place())
  entries
}

// One number sorts faster than a pair does.
fn Entry.place(self) -> Int {
  past_aisles = 10_000
  aisle = if @aisle is some(number) { number } else { past_aisles }
  if @kind == :buy { aisle } else { past_aisles + 1 + aisle }
}

fn add_line(edit entries: List<Entry>, name: Name, item: Item, is_shopping: Bool, line: Measure) {
  claim every other: Name {
    every measure: Measure {
      every kind: Kind {
        times_listed(entries, other, measure, kind)
          == times_listed(old entries, other, measure, kind)
            + Int(other == name and measure == line and is_due(item, is_shopping, line, kind))
      }
    }
  }

  claim every entry in entries {
    (old entries).has(entry) or (entry.name == name and entry.is_true_of(item))
  }

  if item.line_for(line) != line { return }
  amounts = balance.of_line(item, line)
  entry = Entry { kind: :buy, name, aisle: item.aisle, measure: line, amounts }
  if amounts.to_buy > 0 { entries.push(entry) }
  if is_shopping and amounts.extra > 0 { entries.push(Entry { ..entry, kind: :extra }) }
  check_off = if amounts.spare > 0 { none } else { balance.spare_check_off(item, line) }
  if amounts.spare > 0 or check_off is not none {
    entries.push(Entry { ..entry, kind: :too_much, shoppers: item.shoppers_of(line), check_off })
  }
}

// **Told.** If a whole check-off or a whole package could go back and leave enough, then the list
// has a notice that names any two who bought it. If they're two people, it's a DOUBLE. It doesn't
// matter how that came about.
pub proof fn too_much_is_told(state: State, name: Name, line: Measure, a: Purchase, b: Purchase) {
  spec item = state.row(name)

  require item.purchases.has(a) and item.purchases.has(b)
  require item.line_for(a.quantity.unit.measure) == line
    and item.line_for(b.quantity.unit.measure) == line

  spec size = item.worth(line, balance.of_line(item, line).step)
  spec short = balance.shortfall(item, line)

  require short + item.worth(line, a.quantity) <= 0
    or (balance.in_carts(item, line) >= size and short + size <= 0)

  claim any entry in entries_of(state) {
    entry.name == name
      and entry.measure == line
      and entry.kind == :too_much
      and (a.shopper == b.shopper or entry.word() == "DOUBLE")
      and entry.shoppers.has(a.shopper)
      and entry.shoppers.has(b.shopper)
  }

  spec entries = entries_of(state)
  prove times_listed(entries, name, line, :too_much) == 1
  spec found = entries.first_where(
    entry => entry.name == name and entry.measure == line and entry.kind == :too_much
  )
  if found is some(entry) {
    prove item.was_bought_by(line, entry.shoppers)
    prove entry.shoppers.count_of(a.shopper) == 1 and entry.shoppers.count_of(b.shopper) == 1
  }
}

// ## How it's written

spec fn Entry.word(self) -> Str {
  match @kind {
    :buy => "BUY"
    :extra => "EXTRA"
    :too_much => if @shoppers.size >= 2 { "DOUBLE" } else { "SPARE" }
  }
}

fn Entry.text(self) -> Text {
  // It begins with its kind, its own amount and its item, which is what a phone checks off.
  claim if @kind == :buy {
    result.starts_with("BUY {@amounts.step.text_times(@amounts.to_buy)} {@name}, ")
  }

  claim if @kind == :extra {
    result == "EXTRA {@amounts.step.text_times(@amounts.extra)} {@name}"
  }

  claim if @kind == :too_much {
    if @check_off is some(amount) {
      result.starts_with("{@word()} {amount.text()} {@name}, ")
    } else {
      result.starts_with("{@word()} {@amounts.step.text_times(@amounts.spare)} {@name}, ")
    }
  }

  step = @amounts.step
  match @kind {
    :buy => {
      packages: Text = if @amounts.is_packaged {
        "{@amounts.to_buy} x {step.text()}"
      } else {
        "loose"
      }

      place: Text = if @aisle is some(number) { "aisle {number}" } else { "no aisle" }
      "BUY {step.text_times(@amounts.to_buy)} {@name}, {packages}, {place}"
    }
    :extra => "EXTRA {step.text_times(@amounts.extra)} {@name}"
    :too_much => {
      word = if @shoppers.size > 1 { "DOUBLE" } else { "SPARE" }
      spare = if @check_off is some(amount) {
        amount.text()
      } else {
        step.text_times(@amounts.spare)
      }

      "{word} {spare} {@name}, {@shoppers.join(", ")}"
    }
  }
}

// A heading with a count, and then that many lines.
pub fn block(heading: Str, lines: [Text]) -> Text {
  claim result.bytes == "{heading} {lines.size}\n".bytes + lines.flat_map(line => "{line}\n".bytes)

  var text = "{heading} {lines.size}\n"
  for line in lines { text.add("{line}\n") }
  text
}
