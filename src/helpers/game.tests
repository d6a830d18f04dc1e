// Plays the game's screen and keys with no terminal and no notebook file.
import extra/term_ui as ui
import ../app { App, app_at }
import ../play
import ./sketch { letters }

pub const up = "\x1b[A"
pub const down = "\x1b[B"
pub const right = "\x1b[C"
pub const left = "\x1b[D"
pub const backspace = "\x7f"

// These solve level 8 with seed 1.
pub const long_way = "wwwdssawwdwasdsasddwwddw"
pub const short_way = "wwwdssdwwasawdwdsddw"

pub type Game { pub app: App, pub session: ui.Session, columns: Int = 80, rows: Int = 24 }

// Level 1 with seed 1 is solved by "awdw".
pub fn Game.new(level: Int = 1, seed: u32 = 1) -> Game {
  Game { app: app_at(level, seed), session: ui.Session.new((80, 24)) }
}

// Types these keys, and returns the text on the screen.
pub fn Game.press(edit self, keys: Str) -> Text {
  @session.send_keys(keys)
  @draw()
}

pub fn Game.draw(edit self) -> Text {
  @session
    .render((edit provider) => with ui.View = edit provider {
      play.run_pass(edit @app, @columns, @rows)
    })
    .text()
}

pub fn Game.wait(edit self, time: Duration) -> Text {
  @session.advance(time)
  @draw()
}

// Lays the mole's own trail.
pub fn Game.solve(edit self) -> Text { @press(letters(@app.attempt.trench.trail())) }

pub fn Game.resize_and_draw(edit self, columns: Int, rows: Int) -> Text {
  @resize_without_drawing((columns, rows))
  @draw()
}

// The next keys then arrive before anything has been drawn at the new size.
pub fn Game.resize_without_drawing(edit self, size: (Int, Int)) {
  @session.resize(size)
  (@columns, @rows) = size
}

// Types these keys into a new game.
pub fn screen_after(keys: Str) -> Text {
  var game = Game()
  game.press(keys)
}
