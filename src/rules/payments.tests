import ../group { new_group }

test "each birthday is paid once, on its own accepted count" {
  rule = "each birthday is paid once, on its own accepted count"
  expect paying("olga", ("counted", 1), payment_of(400)) is none
  expect paying("ann", ("counted", 1), payment_of(400)) == rule
  expect paying("olga", ("counted", 1), payment_of(500)) == rule
  expect paying("olga", ("counted", 1), payment_of(400, "canopy")) == rule
  expect paying("olga", ("counted", each(2, 4)), payment_of(400)) == rule
  expect paying("olga", ("waiting", 1), payment_of(450)) == rule
  expect paying("olga", ("dead", 1), payment_of(0)) == rule
  expect paying("olga", ("paid", 1), payment_of(400, reference: "TR-2")) == rule
  expect editing("olga", db => db.payments.remove(("paid", 1))) == rule
}

test "a count that has been paid doesn't change" {
  rule = "a count that has been paid doesn't change"
  expect saving("olga", "counted", taken_back_by("olga")) is none
  expect saving("ann", "counted", each(taken_back_by("ann"), new_group())) == review_rule
  expect saving("olga", "paid", each(taken_back_by("olga"), new_group())) == rule
}
