// clocks.tests checks which changes are accepted, and the clock that they make.

test "a change reads back as it's written" (given: Change) {
  expect Change.read("{given}") == given
}
