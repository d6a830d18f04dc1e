// Types into the built program, PROGRAM, on a terminal of its own, and checks what it draws.
// It plays every level, by asking for all of the hints and following them. So any seed will do,
// and a failure prints the screen, which names the one that was drawn.
import exec
import net
import settings
import tasks
import extra/tui

// Plays more of the program's output on `screen`, which is a terminal emulator.
fn read_more(terminal: net.Conn, edit screen: tui.Pane, awaited: Str) {
  output = tasks.limit_waits(10s, () => terminal.next()) catch _ { none }
  _ = screen.push(output else panic("it didn't show {awaited}, but {screen.frame(0).text()}"))
}

fn wait_for(terminal: net.Conn, edit screen: tui.Pane, text: Str) {
  while not screen.frame(0).text().contains(text) { read_more(terminal, edit screen, text) }
}

table arrow_key(arrow: Char) -> Text? {
  '↑'  => "\x1b[A"
  '↓'  => "\x1b[B"
  '→'  => "\x1b[C"
  '←'  => "\x1b[D"
  else => none
}

fn hinted_keys(screen: tui.Pane) -> List<Text> {
  text = screen.frame(0).text()
  line = text.lines().first_where(each => each.starts_with("Paw prints")) else return []
  line.char_list().filter_map(char => arrow_key(char))
}

fn main() {
  program = settings.program("PROGRAM") else panic("PROGRAM isn't set")
  options = exec.Start {
    input: :terminal,
    output: :terminal,
    rows: 24,
    columns: 80,
    input_permit: exec.any_input(),
    // This keeps the notebook in the script's own folder.
    settings: [exec.EnvVar { name: "HOME", value: "." }],
  }

  :started(child) = exec.start(program, options) else panic("it didn't start")
  terminal = Exec.stream(child, :input) else panic("it has no terminal")
  var screen = tui.Pane.new(80, 24, 0)
  for i, pieces in [4, 7, 11, 10, 13, 16, 20, 24] {
    wait_for(terminal, edit screen, "Level {i + 1} of 8")
    wait_for(terminal, edit screen, "Pieces 0/{pieces}")
    terminal.add("h".repeat(pieces).bytes)
    while hinted_keys(screen).size < pieces { read_more(terminal, edit screen, "the hints") }
    terminal.add(hinted_keys(screen).join("").bytes)
    wait_for(terminal, edit screen, "Solved!")
    terminal.add("\r".bytes)
  }

  wait_for(terminal, edit screen, "Pieces 0/24")
  terminal.add("q".bytes)

  // Read to the end, since it can't end while the terminal's buffer is full.
  while tasks.limit_waits(10s, () => terminal.next()) is not none {}
  if not exec.wait_for_end(child) is :exited(0) { panic("it didn't end cleanly") }
}
