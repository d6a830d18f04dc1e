// Runs the built program, PROGRAM, on a terminal of its own, for the scripts to type into.
import exec
import settings
import tasks
import extra/tui

// `pane` is a terminal emulator.
pub type Game { child: exec.Child, pane: tui.Pane }

pub fn Game.start() -> Game {
  program = settings.program("PROGRAM") else panic("PROGRAM isn't set")
  options = exec.Start {
    input: :terminal,
    output: :terminal,
    rows: 24,
    columns: 80,
    input_permit: exec.any_input(),
    // This keeps the notebook in the script's own folder.
    settings: [exec.EnvVar { name: "HOME", value: "." }],
  }

  :started(child) = exec.start(program, options) else panic("it didn't start")
  Game { child, pane: tui.Pane.new(80, 24, 0) }
}

pub fn Game.screen(self) -> Text { @pane.frame(0).text() }

pub fn Game.press(self, keys: Str) {
  terminal = Exec.stream(@child, :input) else panic("it has no terminal")
  terminal.add(keys.bytes)
}

fn Game.next_output(self) -> List<u8>? {
  terminal = Exec.stream(@child, :input) else panic("it has no terminal")
  tasks.limit_waits(10s, () => terminal.next())
}

pub fn Game.read_more(edit self, awaited: Str) {
  output = @next_output() catch _ { none }
  _ = @pane.push(output else panic("it didn't show {awaited}, but {@screen()}"))
}

pub fn Game.wait_for(edit self, text: Str) {
  while not @screen().contains(text) { @read_more(text) }
}

pub fn Game.quit(self) {
  @press("q")

  // Read to the end, since it can't end while the terminal's buffer is full.
  while @next_output() is not none {}
  if not exec.wait_for_end(@child) is :exited(0) { panic("it didn't end cleanly") }
}

pub fn Game.kill(self) {
  _ = Exec.signal(@child, :kill, false)
  _ = exec.wait_for_end(@child)
}
