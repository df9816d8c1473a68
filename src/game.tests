test "a game has room for 30 studs" {
  var game = Game("Spring class", 0.0625)
  for i in 0..30 { expect game.add_stud("Stud {i}") == i }
  expect game.add_stud("One more") fails :game_is_full
}
