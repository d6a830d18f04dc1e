// Watching the tunnel undone with Space.
import ./helpers/game { Game, screen_after }
import ./helpers/screen_text { second_view }
import ./play { replay_beat }

test "Space undoes the tunnel again, a piece at a time" {
  var game = Game()
  var screen = game.press("awdw ")
  for done in 0..4 {
    expect screen.contains("Undoing your tunnel: {done} of 4")
    expect second_view(screen) == second_view(screen_after("awdw"[..done]))
    screen = game.wait(replay_beat)
  }

  expect screen == screen_after("awdw")
}

test "a replay takes about half a second for each piece" {
  var game = Game()
  _ = game.press("awdw ")
  expect game.wait(400ms).contains("Undoing your tunnel: 0 of 4")
  expect game.wait(100ms).contains("Undoing your tunnel: 1 of 4")
}

test "changing the tunnel or pressing Space again ends a replay" {
  key = each("d", "s", "u", "c", "n")
  expect screen_after("aw {key}") == screen_after("aw{key}")
  expect screen_after("aw  ") == screen_after("aw")
}

test "there's nothing to replay without a tunnel" { expect screen_after(" ") == screen_after("") }
