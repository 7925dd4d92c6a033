import ./samples { hosted_by }

test "a game has room for 40 merchants" {
  var game = hosted_by("ann")
  for i in 0..40 { game.join("{i}", 0) }
  expect game.join("late", 0) fails error.Error { status: 409, .. }
}
