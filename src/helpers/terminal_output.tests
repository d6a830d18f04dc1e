// Works out what a terminal shows from the bytes that the game has sent it.
import extra/tui

// The game sends this when it ends or is suspended. The terminal then hides all that the game drew,
// and shows the shell's screen again.
pub const leave_full_screen = "\x1b[?1049l"

// Returns what a terminal of 80 by 24 shows, or showed just before the game first left it.
pub fn frame_of(output: [u8]) -> tui.Frame {
  (drawn, _) = output.cut_bytes(leave_full_screen)
  var pane = tui.Pane.new(80, 24, 0)
  _ = pane.push(drawn)
  pane.frame(0)
}
