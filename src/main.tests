// These tests run the real main on a fake terminal. Time is simulated, so waiting takes no time.
import extra/tui
import ./app { app_at }
import ./helpers/terminal_output { frame_of, leave_full_screen }
import ./notebook_format

with main

test "q quits, and the terminal is put back" {
  // If the q were lost, the program would rightly keep running.
  run_as_written()
  Stdin.after(2s, "q")
  expect main() == 0 and Terminal.mode is :normal
  expect Stdout.out.contains("Where the Mole Went")
}

test "Ctrl-C isn't a success" {
  run_as_written()
  Stdin.after(1s, "\x03")
  expect main() == 130 and Terminal.mode is :normal
}

test "the terminal is put back after SIGTERM" {
  run_as_written()  // If the signal were lost, the program would rightly keep running.
  Signals.after(1s, :term)
  _ = main()
  expect Terminal.mode is :normal and Signals.exit_signal == :term
}

test "it says so if there's no terminal" {
  Terminal.attached = false
  expect main() == 1 and Log.lines.any(line => line.contains("can't use the terminal"))
}

test "a level and a seed choose the trench" {
  run_as_written()
  Env.arguments = ["--level", "8", "--seed", "4294967295"]
  Stdin.after(1s, "q")
  expect main() == 0 and Stdout.out.contains("Level 8 of 8, seed 4294967295")
}

test "with no options, it starts at level 1 with a random seed" {
  run_as_written()
  seed = each(17, 99_999)
  Random.below.answer_next(seed)
  Stdin.after(1s, "q")
  expect main() == 0 and Stdout.out.contains("Level 1 of 8, seed {seed}")
}

test "a level or a seed that's out of range is refused" {
  (option, value) =
    each(("--level", "0"), ("--level", "9"), ("--seed", "-1"), ("--seed", "4294967296"))
  Env.arguments = [option, value]
  expect main() == 2
}

test "the game goes by the terminal's size, even before the signal that it has changed" {
  run_as_written()
  Env.arguments = ["--seed", "1"]
  Stdin.after(1s, "aw ")
  Terminal.after(1100ms, 60, 24)
  Stdin.after(1200ms, each("", "n", "h"))
  Signals.after(3s, :winch)
  Terminal.after(4s, 80, 24)
  Signals.after(4s, :winch)
  Stdin.after(4200ms, "q")
  expect main() == 0
  screen = frame_of(Stdout.out).text()
  expect screen.contains("seed 1\n") and screen.contains("Undoing your tunnel: 0 of 2")
  expect not screen.contains("Paw prints")
}

test "q, Q and Ctrl-C work while the terminal is too small" {
  run_as_written()
  (Terminal.columns, Terminal.rows) = (60, 10)
  (key, status) = each(("q", 0), ("Q", 0), ("\x03", 130))
  Stdin.after(1s, key)
  expect Int(main()) == status and Terminal.mode is :normal
  expect frame_of(Stdout.out).text().contains("Make the terminal at least 80 by 18")
}

test "Ctrl-Z takes nothing back, and leaves the chance" {
  run_as_written()
  Env.arguments = ["--seed", "1"]
  (keys, shown) = each(("q", "Pieces 0/4"), ("zq", "Pieces 2/4"))
  Stdin.after(1s, "awc")
  Stdin.after(2s, "\x1a")
  for i, key in keys.char_list() { Stdin.after(3s + 1s * i, "{key}") }
  expect main() == 0

  // The game left its full screen once already, when it was suspended.
  (_, some(resumed)) =
    Stdout.out.cut_bytes(leave_full_screen) else panic("it never left the screen")
  expect frame_of(resumed).text().contains(shown)
}

// Lists the color behind each cell in a row.
fn backgrounds(row: [tui.Run]) -> List<tui.Color> {
  row.flat_map(run => List.filled(run.text.char_count(), run.style.background))
}

test "both views have six colors of earth, with 16 colors, 256 or true color" {
  run_as_written()
  (term, color_term) = each(("xterm", ""), ("xterm-256color", ""), ("xterm-256color", "truecolor"))
  Env.vars["TERM"] = term
  Env.vars["COLORTERM"] = color_term
  Env.arguments = ["--level", "8", "--seed", "1"]
  Stdin.after(1s, "q")
  expect main() == 0

  rows = frame_of(Stdout.out).runs().filter(row => row.any(run => run.text is "✓" | "✗"))
  for column in [0, 45] {
    expect Set.of(rows.map(row => backgrounds(row)[column])).size == 6
  }
}

// Level 2 with seed 7, and one hint there.
fn earlier_notebook() -> Notebook {
  var app = app_at(2, 7)
  app.give_hint()
  app.notebook
}

test "the notebook is in the home folder, unless --notebook names another" {
  run_as_written()
  is_named = each(false, true)
  if is_named { Env.arguments = ["--notebook", "mine"] }
  Stdin.after(1s, "q")
  expect main() == 0 and io.exists("mine") == is_named and io.exists(home_notebook) != is_named
}

test "with no home folder, it starts only with --notebook" {
  run_as_written()
  Env.vars = each(Map<Text, Text>(), Map.of_pairs([(copy "HOME", Text())]))
  expect main() == 1 and Log.lines.any(line => line.contains("no home folder"))
  Env.arguments = ["--notebook", "mine"]
  Stdin.after(1s, "q")
  expect main() == 0
}

test "the seed is random only if none is given, at a level that the player has never been in" {
  run_as_written()
  Fs.files[home_notebook] = notebook_format.encode(earlier_notebook())
  Random.below.answer_next(17)
  (arguments, title) = each(
    ("", "Level 2 of 8, seed 7\n"),
    ("--level 2", "Level 2 of 8, seed 7\n"),
    ("--level 3", "Level 3 of 8, seed 17\n"),
    ("--seed 7", "Level 1 of 8, seed 7\n"),
  )

  Env.arguments = arguments.words().map(word => copy word)
  Stdin.after(1s, "q")
  expect main() == 0 and frame_of(Stdout.out).text().contains(title)
}

test "a game that can't use the terminal moves no bookmark" {
  Fs.files[home_notebook] = notebook_format.encode(earlier_notebook())
  Env.arguments = ["--level", "2", "--seed", "1"]
  Terminal.attached = false
  expect main() == 1 and saved_notebook() == earlier_notebook()
}
