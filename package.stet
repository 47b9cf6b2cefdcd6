stet 55 sha384:26ddffcae810c9e652173bd82c143449b901fbec22662ef3d37be99e9c436ea6b13803723d2f2c6d0cbd96cded67af8a

// All that this program may access. If its code needs more, stet check says what to add.
limits src/main.stet
  may read args
  // The interpreter can't steer by a shadow. Of the modules that know anything about one, it may
  // call only what follows `except`, which tells it nothing or is proved not to depend on a shadow.
  only src/accuracy, src/blame, src/decisions, src/losses, src/operation, src/report may use src/value.stet except src/value.convert, src/value.from_int, src/value.apply, src/value.Value.sqrt, src/value.Value.negated, src/value.Value.abs, src/value.extreme
  only src/accuracy, src/decisions, src/losses, src/report may use src/value.Value.shadow
  only src/accuracy, src/blame, src/operation may use src/value.Value.error
  only src/accuracy, src/losses, src/operation, src/report, src/value may use src/int_value.IntValue.loss
  only src/decisions may use src/int_value.of_number
  only src/blame, src/losses may use src/operation.stet
  only src/report may use src/blame.stet except src/blame.Blame.new, src/blame.Blame.note
  only src/report may use src/losses.stet except src/losses.Losses.new, src/losses.Losses.note
  only src/report, src/sweep may use src/decisions.stet except src/decisions.Decisions.new, src/decisions.Decisions.compare, src/decisions.Decisions.floor, src/decisions.Decisions.whole, src/decisions.Decisions.caution
  only src/losses, src/report, src/sweep may use src/accuracy.stet
  only src/main, src/sweep_report may use src/sweep.stet
  only src/main may use src/report.stet, src/sweep_report.stet
  // Nor can it make a decision that isn't counted. src/value compares only for `min` and `max`.
  only src/decisions may use src/arithmetic.floor, src/arithmetic.to_int
  only src/bounds, src/decisions, src/value may use src/arithmetic.compare
  only src/accuracy, src/decisions, src/report, src/shadow, src/value may use src/bounds.stet
  // This is only for noticing a stuck loop.
  only src/checkpoints, src/marked_array may use src/arithmetic.are_equal
