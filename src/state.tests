// No command breaks the rule in `State.rules`, so this does it on purpose.
test "a change that loses a receipt is refused" {
  var before = State.new()
  eggs = Ingredient { item: "egg", quantity: quantity.Quantity.one(:each) }
  expect before.check_off("ann", "1", eggs)

  var after = copy before, tx = saved_state.fake_tx("", Moment.epoch())
  expect after.finish_trip("ann", none, is_forced: false)
  saved_state.run_rules(before, after, edit tx)
  expect tx.broken_rule is none

  after.receipts.remove(("ann", "1"))
  saved_state.run_rules(before, after, edit tx)
  expect tx.broken_rule is not none
}
