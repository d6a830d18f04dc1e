// One pass of the game. The terminal library runs several for each key, beat or resize, and paints
// the last.
import extra/term_ui as ui
import ./app { App }
import ./keys
import ./split_keys
import ./view

pub const replay_beat = 450ms

// `columns` and `rows` are the terminal's size now. The one that `ui.with_size` gives is from the
// last layout, so a key or a beat could get in before it has caught up.
pub fn run_pass(edit app: App, columns: Int, rows: Int) {
  // Nothing in the game changes while the terminal is too small to show it.
  claim if columns < 80 or rows < 12 + 2 * (old app).attempt.trench.muddled.depth { app == old app }

  // The first to ask for a key gets it, and the end of a split key may be any letter, even q.
  split_keys.ignore_late_parts()
  keys.handle_quit()

  // Stopping here drops the other keys, and the replay's timer too.
  if not view.fits(app, columns, rows) { return view.ask_for_room(app) }

  // A key may start or end a replay, so the beat comes after the keys, and drawing after both.
  keys.handle_game_keys(edit app)
  if app.replayed is not none and ui.every("replay", replay_beat) { app.continue_replay() }
  view.draw(app)
}
