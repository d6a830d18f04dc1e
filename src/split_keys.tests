// A key whose bytes arrive in parts. The later tests run the real main, for its pauses.
import server/scenarios { wait }
import ./app { app_at }
import ./helpers/game { Game, backspace, down, screen_after }
import ./helpers/session { press, screen, start_game }
import ./helpers/sketch { steps }
import ./main { saved_notebook }
import ./wall { Direction }

// A Session gives up on an unfinished key at the end of each part, as the game does after a pause.
fn screen_after_parts(parts: [Str]) -> Text {
  var game = Game()
  for keys in parts { _ = game.press(keys) }
  game.draw()
}

test "Esc alone does nothing, and any key works a moment after it" {
  key = "{Char(u8(each(32..127)))}"
  earlier = each("aw", "aw\t")
  expect screen_after_parts([earlier, "\x1b", key]) == screen_after_parts([earlier, key])
}

test "without Esc just before it, [ or O costs no letter" {
  earlier = each("", "\x1bx", "\x1b[99~")
  expect screen_after_parts(["aw", earlier, each("[", "O", "o"), "C"]) == screen_after("awc")
}

test "typing Esc and then [ or O costs one letter, with or without Caps Lock" {
  expect screen_after_parts(["aw", "\x1b", each("[", "O", "o"), each("cd", "CD")])
    == screen_after("awd")
}

test "a key that isn't a character works even after Esc and [, and so does the next letter" {
  key = each(down, backspace, "\r", "\t\t")
  expect screen_after_parts(["awdw", "\x1b", "[", key, "h"]) == screen_after("awdw{key}h")
}

test "the numbers in a split key choose no level on the page" {
  expect screen_after_parts(["\t", "\x1b", each("[1;5C", "[3~", "[<0;2;5M")]) == screen_after("\t")
}

test "an arrow isn't a letter if the terminal was too small for its first part" {
  var game = Game()
  before = game.press("aw")
  game.resize_without_drawing(each((60, 10), (1, 1), (0, 0)))
  _ = game.press("\x1b")
  _ = game.resize_and_draw(80, 24)
  expect game.press("[C") == before
}

test "an arrow in two parts isn't a letter, though a letter after Esc is" with scenarios {
  seven = "Pieces 7/24   ↑ ↑ ↑ → ↓ ↓ → ·"
  (first, pause, second, shown) = each(
    ("\x1b", 100ms, "[C", seven),
    ("\x1b[", 1s, "C", seven),
    ("\x1b", 100ms, "OC", seven),
    ("\x1b", 100ms, "[A", seven),
    ("\x1b", 100ms, "[D", seven),
    ("\x1b", 100ms, "c", "Pieces 0/24"),
  )

  scenarios.run(main.main, autostart: false, () => {
    game = start_game("--level 8 --seed 1")
    press(game, "wwwdssd", seven)
    game.type_text(first)
    wait(pause)
    game.type_text(second)
    wait(1s)
    expect screen(game).contains(shown)
  })
}

test "Alt-o costs the next character, however late it comes, and Alt-x doesn't" with scenarios {
  (with_alt, shown) = each(("o", "Pieces 3/4    ← ↑ → ·\n"), ("x", "Pieces 1/4    → · · ·\n"))
  scenarios.run(main.main, autostart: false, () => {
    game = start_game("--level 1 --seed 1")
    press(game, "aw", "Pieces 2/4")
    game.type_text("\x1b{with_alt}")
    wait(1s)
    press(game, "cd", shown)
  })
}

// What terminals send for some keys, and the move that each makes.
const sequences: List<(Text, Direction?)> = [
  ("\x1b[A", :up),
  ("\x1b[B", :down),
  ("\x1b[C", :right),
  ("\x1b[D", :left),
  ("\x1bOA", :up),
  ("\x1bOB", :down),
  ("\x1bOC", :right),
  ("\x1bOD", :left),
  ("\x1b\x1b[C", :right),  // Esc and then Right
  ("\x1b[1;5C", none),     // Ctrl-Right
  ("\x1b[c", none),        // Shift-Right in rxvt
  ("\x1b[H", none),        // Home
  ("\x1bOQ", none),        // F2
  ("\x1b[[C", none),       // F3 on Linux's console
  ("\x1b[3~", none),       // Delete
]

test "a key that's split anywhere makes its own move or none, and the next letter works" with main {
  run_as_written()
  (sequence, direction) = each(sequences)
  cuts = each(0..(1 << (sequence.size - 1)))
  pause = each(100ms, 1m)

  Env.arguments = ["--level", "8", "--seed", "1"]
  Stdin.after(1s, "wwwdssd")
  var time = 2s, sent = 0
  for end in 1..=sequence.size {
    if end < sequence.size and (cuts >> (end - 1)) & 1 == 0 { continue }
    Stdin.after(time, sequence[sent..end])
    (time, sent) = (time + pause, end)
  }

  Stdin.after(time, "hq")
  expect main.main() == 0

  var unmoved = app_at(8, 1)
  for step in steps("wwwdssd") { unmoved.extend(step) }
  unmoved.give_hint()
  var moved = copy unmoved
  if direction is some(step) { moved.extend(step) }

  // With no pause at all, Esc and Right are Alt-Right, which does nothing.
  must_move = cuts == 0 and sequence != "\x1b\x1b[C"
  expect saved_notebook() == moved.notebook
    or (not must_move and saved_notebook() == unmoved.notebook)
}
