test "a vacant room takes one newcomer, and any other room says whose it is" {
  var register = Register(Rule { steps: [:double] })
  expect register.check_in(7) == :welcome
  expect register.check_in(7) == :has_newcomer
  expect register.check_in(12) == :taken(6)
  expect register.housed == [7]
}
