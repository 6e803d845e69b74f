import ./samples { simple_block }

test "the climb is to the average resident's floor, and not to the average floor" {
  // Thirty people are 4 seconds from the lobby, and ten are 8.
  expect Route(simple_block([30, 0, 10]), [1, 3]).climb == 5.0
}
