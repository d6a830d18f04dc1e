// Whole games, each a process with a terminal of its own, on one simulated machine.
import server/scenarios {
  HostProcess, becomes_true, main_host, power_loss, read_file, read_file_bytes, remove_file,
  run_command, wait, write_file,
}
import ./helpers/first_release { first_release_file }
import ./helpers/game { long_way, short_way }
import ./helpers/session { Stop, launch, press, quit, screen, start_game, stop, wait_for }
import ./main

test "the message says when a find moves closer to its own layer" with scenarios {
  scenarios.run(main.main, autostart: false, () => {
    game = start_game("--level 8 --seed 1")
    press(game, "wwds", "Pieces 4/24")
    wait_for(game, "The Tudor horseshoe moves closer to its own layer.")
  })
}

test "a longer tunnel is still solved in the next game, and Enter goes on" with scenarios {
  scenarios.run(main.main, autostart: false, () => {
    first = start_game("--level 8 --seed 1")
    press(first, long_way, "Solved!")
    quit(first)

    second = start_game("--level 8")
    wait_for(second, "★★☆  Level 8 of 8, seed 1\n")
    wait_for(second, "Solved! Every find is back in its own layer. It can be done in 20 pieces.")
    press(second, "\r", "Level 8 of 8, seed 2\n")
    wait_for(second, "Pieces 0/24")
  })
}

test "Enter comes back to a tunnel and its paw print, which z can't take back" with scenarios {
  scenarios.run(main.main, autostart: false, () => {
    game = start_game("--level 2 --seed 1")
    press(game, "hdss\t1awdw", "★★★  Level 1 of 8, seed 1\n")
    game.type_text("\rz")
    wait(1s)
    expect screen(game).contains("Level 2 of 8, seed 1\n")
    expect screen(game).contains("Pieces 3/7    → ↓ ↓ · · · ·\nPaw prints    →\n")
    press(game, "aaww", "Solved!")
    wait_for(game, "★☆☆")
  })
}

test "paw prints are still there in the next game, and still cost stars" with scenarios {
  scenarios.run(main.main, autostart: false, () => {
    first = start_game("--level 1 --seed 1")
    first.type_text("h")
    quit(first)

    second = start_game("--level 1 --seed 1")
    wait_for(second, "Paw prints    ←\n")
    press(second, "awdw", "★☆☆")
  })
}

test "however a game is stopped, the next opens where it was" with scenarios {
  how = each(Stop.all)
  scenarios.run(main.main, autostart: false, () => {
    first = start_game("--level 1 --seed 1")
    press(first, "awdw\rdss", "Pieces 3/7")
    stop(first, how)

    second = start_game()
    wait_for(second, "☆☆☆  Level 2 of 8, seed 1\n")
    wait_for(second, "Pieces 3/7    → ↓ ↓ ·")
    press(second, "aaww", "★★★")
    press(second, "\t1", "★★★  Level 1 of 8, seed 1\n")
    wait_for(second, "Pieces 4/4    ← ↑ → ↑\n")
  })
}

test "a trench that z gave back is saved, however the game is stopped" with scenarios {
  how = each(Stop.all)
  scenarios.run(main.main, autostart: false, () => {
    first = start_game("--level 1 --seed 1")
    press(first, "awn", "seed 2\n")
    press(first, "z", "seed 1\n")
    stop(first, how)

    second = start_game()
    wait_for(second, "Level 1 of 8, seed 1\n")
    wait_for(second, "Pieces 2/4    ← ↑ ·")
  })
}

test "a paw print that z took back is gone in the next game, where h shows it" with scenarios {
  scenarios.run(main.main, autostart: false, () => {
    first = start_game("--level 2 --seed 1")
    press(first, "hhh", "Paw prints    → ↓ ↓\n")
    press(first, "z", "Paw prints    → ↓\n")
    quit(first)

    second = start_game()
    wait_for(second, "Paw prints    → ↓\n")
    press(second, "h", "Paw prints    → ↓ ↓\n")
  })
}

test "a hint that z took back still costs stars in the next game" with scenarios {
  scenarios.run(main.main, autostart: false, () => {
    first = start_game("--level 1 --seed 1")
    first.type_text("hz")
    quit(first)

    second = start_game()
    press(second, "awdw", "★☆☆")
    expect not screen(second).contains("Paw prints")
  })
}

test "a game opens the first release's notebook with all that's in it" with scenarios {
  scenarios.run(main.main, autostart: false, () => {
    write_file("book", first_release_file())
    game = start_game()
    wait_for(game, "Pieces 2/7    → ↓ ·")
    press(game, "\t1", "★★★  Level 1 of 8, seed 1\n")
    wait_for(game, "Pieces 4/4    ← ↑ → ↑\nPaw prints    ←\n")
  })
}

test "the next game has nothing to take back" with scenarios {
  scenarios.run(main.main, autostart: false, () => {
    first = start_game("--level 2 --seed 1")
    press(first, "dss", "Pieces 3/7")
    press(first, "c", "Pieces 0/7")
    quit(first)

    // The paw print shows that the z before it has been read.
    second = start_game()
    press(second, "zh", "Paw prints")
    expect screen(second).contains("Pieces 0/7")
  })
}

test "a replay and an open page aren't kept" with scenarios {
  (key, shown) = each((" ", "Undoing your tunnel"), ("\t", "Field notebook"))
  scenarios.run(main.main, autostart: false, () => {
    first = start_game("--seed 1")
    press(first, "aw{key}", shown)
    quit(first)
    wait_for(start_game(), "With your tunnel undone")
  })
}

test "a file that isn't a notebook is named, and left as it was" with scenarios {
  scenarios.run(main.main, autostart: false, () => {
    write_file("book", "hello")
    result = run_command("--notebook book", has_terminal: true)
    expect result.exit_code == 1 and result.stderr == "mole: book isn't a notebook\n"
    expect read_file("book") == "hello"
  })
}

test "a notebook that has lost its last byte is damaged, and left as it was" with scenarios {
  scenarios.run(main.main, autostart: false, () => {
    game = start_game("--level 1 --seed 1")
    press(game, "aw", "Pieces 2/4")
    quit(game)
    whole = read_file_bytes("book") else panic("the game made it")
    cut = whole[..whole.size - 1]
    write_file("book", cut)

    result = run_command("--notebook book", has_terminal: true)
    expect result.exit_code == 1 and result.stderr == "mole: book is damaged\n"
    expect read_file_bytes("book") == cut
  })
}

test "a notebook in a missing folder isn't made, and nor is the folder" with scenarios {
  scenarios.run(main.main, autostart: false, () => {
    result = run_command("--notebook nowhere/book", has_terminal: true)
    expect result.exit_code == 1
    expect result.stderr == "mole: nowhere/book can't be made: no such file or folder\n"
    expect not main_host().edit_disk(disk => disk.is_folder("nowhere"))
  })
}

test "a level that's out of range makes no notebook" with scenarios {
  scenarios.run(main.main, autostart: false, () => {
    expect run_command("--notebook book --level 9", has_terminal: true).exit_code == 2
    expect read_file_bytes("book") is none
  })
}

test "a second game is refused until the first has quit" with scenarios {
  scenarios.run(main.main, autostart: false, () => {
    first = start_game("--seed 1")
    press(first, "aw", "Pieces 2/4")
    second = run_command("--notebook book --level 5", has_terminal: true)
    expect second.exit_code == 1 and second.stderr == "mole: book is in use by another game\n"
    press(first, "dw", "★★★")
    quit(first)
    wait_for(start_game(), "★★★  Level 1 of 8, seed 1\n")
  })
}

test "of games that start at once on a new notebook, just one plays" with scenarios {
  scenarios.run(main.main, autostart: false, () => {
    games = simulate(only: [], () => {
      started = List.filled_by(3, _ => launch())
      wait(1m)
      started
    })

    expect games.count(game => screen(game).contains("Pieces 0/4")) == 1
    expect games.count(game => game.exit_code() == 1 and game.stderr().contains("in use")) == 2
  })
}

test "every screen says Not saved until a save works, which takes no key" with scenarios {
  scenarios.run(main.main, autostart: false, () => {
    game = start_game("--seed 1")
    main_host().set_disk_fault(:full)
    press(game, "awdw", "★★★")
    expect screen(game).contains("q quit") and screen(game).contains("Not saved")
    press(game, "\t", "Field notebook")
    expect screen(game).contains("q quit") and screen(game).contains("Not saved")
    game.resize(60, 24)
    wait_for(game, "Make the terminal")
    expect screen(game).contains("Not saved")

    main_host().set_disk_fault(:ok)
    expect becomes_true(2s, () => not screen(game).contains("Not saved"))
    stop(game, :kill)
    wait_for(start_game(), "★★★")
  })
}

test "leaving tries a failed save once more, and says if that fails too" with scenarios {
  is_mended = each(true, false)
  scenarios.run(main.main, autostart: false, () => {
    game = start_game("--seed 1")
    main_host().set_disk_fault(:error)
    press(game, "a", "Not saved")
    if is_mended { main_host().set_disk_fault(:ok) }
    stop(game, :ctrl_c)
    expect game.stderr().contains("notebook wasn't saved") == not is_mended

    main_host().set_disk_fault(:ok)
    wait_for(start_game(), if is_mended { "Pieces 1/4" } else { "Pieces 0/4" })
  })
}

fn pieces_shown(game: HostProcess) -> Int {
  (_, rest) = screen(game).cut_text("Pieces ")
  rest?.first_bytes(1).to_int() else panic("it shows no pieces")
}

test "whatever fails, all that was shown opens again, unless it said Not saved" with scenarios {
  scenarios.run(main.main, autostart: false, () => {
    game = start_game("--seed 1")
    press(game, "aw", "Pieces 2/4")
    var promised = 2
    simulate(
      () => for key in ["d", "w"] {
        game.type_text(key)
        wait(100ms)
        if not screen(game).contains("Not saved") { promised = pieces_shown(game) }
      }
    )

    power_loss()
    next = start_game()
    expect pieces_shown(next) >= promised
    expect screen(next).contains("★★★") == (pieces_shown(next) == 4)
  })
}

// Another notebook, in which level 8 has three stars.
fn backup() -> List<u8> {
  game = start_game("--level 8 --seed 1", notebook: "backup")
  press(game, short_way, "★★★")
  quit(game)
  read_file_bytes("backup") else panic("the game made it")
}

// Like cp, `write_file` writes into the file that's there.
test "what's copied over the notebook is left alone, and the game says so" with scenarios {
  text: Str? = each(none, "hello", "")
  scenarios.run(main.main, autostart: false, () => {
    copied = if text is some(written) { copy written.bytes } else { backup() }
    game = start_game("--level 1 --seed 1")
    write_file("book", copied)
    press(game, "a", "Pieces 1/4")
    expect screen(game).contains("Not saved")
    quit(game)
    expect game.stderr().contains("notebook wasn't saved") and read_file_bytes("book") == copied
    if text is none {
      press(start_game(), "\t", "Level 8       1 solved        3 stars")
    }
  })
}

test "saving goes on once the last saved notebook is copied back" with scenarios {
  scenarios.run(main.main, autostart: false, () => {
    game = start_game("--level 1 --seed 1")
    press(game, "aw", "Pieces 2/4")
    kept = read_file_bytes("book") else panic("the game made it")
    write_file("book", "hello")
    press(game, "d", "Pieces 3/4")
    expect screen(game).contains("Not saved")

    write_file("book", kept)
    expect becomes_true(2s, () => not screen(game).contains("Not saved"))
    press(game, "w", "Solved!")
    quit(game)
    next = start_game()
    wait_for(next, "★★★  Level 1 of 8, seed 1\n")
    wait_for(next, "Solved!")
  })
}

test "what z gave back is saved once another program's file is removed" with scenarios {
  scenarios.run(main.main, autostart: false, () => {
    game = start_game("--level 1 --seed 1")
    press(game, "aw", "Pieces 2/4")
    press(game, "c", "Pieces 0/4")
    write_file("book", "hello")
    press(game, "z", "Pieces 2/4")
    expect screen(game).contains("Not saved")

    remove_file("book")
    expect becomes_true(2s, () => not screen(game).contains("Not saved"))
    stop(game, :kill)
    wait_for(start_game(), "Pieces 2/4    ← ↑ ·")
  })
}

test "quitting makes a removed notebook again, with its stars" with scenarios {
  scenarios.run(main.main, autostart: false, () => {
    game = start_game("--level 1 --seed 1")
    press(game, "awdw", "★★★")
    remove_file("book")
    quit(game)
    expect game.stderr() == "" and read_file_bytes("book") is not none

    next = start_game()
    wait_for(next, "★★★  Level 1 of 8, seed 1\n")
    wait_for(next, "Solved!")
  })
}

// To replace the notebook is to remove its file and make another, which looks to the game as mv
// does. To overwrite it is to write into the same file, as cp does.
type Meddling =
  | nothing
  | remove
  | replace_with_same
  | replace_with_backup
  | overwrite_with_backup
  | overwrite_with_hello
  | empty

// Returns what the notebook's file now holds, if that's something other than the notebook.
fn meddle(how: Meddling) -> List<u8>? {
  same = read_file_bytes("book") else panic("the game made it")
  foreign: List<u8>? = match how {
    :nothing | :remove | :replace_with_same => none
    :replace_with_backup | :overwrite_with_backup => backup()
    :overwrite_with_hello => copy "hello".bytes
    :empty => List<u8>()
  }

  if how is :remove | :replace_with_same | :replace_with_backup { remove_file("book") }
  if how is :replace_with_same { write_file("book", same) }
  if foreign is some(contents) { write_file("book", contents) }
  foreign
}

test "a game that finishes leaves its stars in the file, or says that it couldn't" with scenarios {
  // As in a shell, a game that's ended by a signal has 128 plus the signal's number.
  (how, status) = each(
    (Stop.quit, 0),
    (Stop.ctrl_c, 130),
    (Stop.end_of_input, 130),
    (Stop.closed_terminal, 129),
    (Stop.int, 130),
    (Stop.term, 143),
  )

  meddling = each(Meddling.all)
  scenarios.run(main.main, autostart: false, () => {
    game = start_game("--level 1 --seed 1")
    press(game, "awdw", "★★★")
    foreign = meddle(meddling)
    stop(game, how)
    expect game.exit_code() == status
    if foreign is some(contents) {
      expect game.stderr() == "mole: the notebook wasn't saved\n"
      expect read_file_bytes("book") == contents
    } else {
      expect game.stderr() == ""
      wait_for(start_game(), "★★★  Level 1 of 8, seed 1\n")
    }
  })
}

test "options keep the tunnel in the trench that they name, and no other" with scenarios {
  scenarios.run(main.main, autostart: false, () => {
    first = start_game("--level 8 --seed 1")
    press(first, "wwwdssdw", "Pieces 8/24")
    quit(first)
    for (columns, rows, options, shown) in [
      (80, 24, "--level 8 --seed 1", "Pieces 8/24   ↑ ↑ ↑ → ↓ ↓ → ↑ ·"),
      (60, 10, "--level 8 --seed 1", "Make the terminal"),
      (80, 24, "", "Pieces 8/24"),
      (80, 24, "--level 8 --seed 2", "Pieces 0/24"),
      (80, 24, "--level 8 --seed 1", "Pieces 0/24"),
    ] {
      game = launch(options, size: (columns, rows))
      wait_for(game, shown)
      quit(game)
    }
  })
}

test "--level or --seed alone leads back from a level that's too deep to show" with scenarios {
  options = each("--level 1", "--seed 1")
  scenarios.run(main.main, autostart: false, () => {
    first = launch("--level 1 --seed 1", size: (80, 18))
    press(first, "aw\t8", "Make the terminal at least 80 by 24")
    quit(first)

    second = launch(options, size: (80, 18))
    wait_for(second, "Level 1 of 8, seed 1\n")
    wait_for(second, "Pieces 2/4    ← ↑ ·")
  })
}
