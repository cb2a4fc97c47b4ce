// These tests run the real main on a simulated machine, with a terminal of 80 by 24.
import unix
import extra/tui
import server/scenarios {
  CommandResult, HostProcess, becomes_true, holds, move_clock, power_loss, read_file, remove_file,
  run_command, set_disk_fault, start_command, write_file,
}

const escape = "\x1b"
const progress_file = "/home/ann/.local/share/mixup/progress.json"

fn with_deck(scene: fn()) {
  scenarios.run(main, autostart: false, settings: ["HOME=/home/ann"], () => {
    write_file("deck.txt", "dog = perro\ncat = gato\n")
    scene()
  })
}

fn screen(app: HostProcess) -> Text {
  var pane = tui.Pane.new(80, 24, 0)
  _ = pane.push(app.terminal_output().bytes)
  pane.frame(0).text()
}

// Types the keys, and waits for the screen to show the text.
fn press(app: HostProcess, keys: Str, expected: Str) {
  app.type_text(keys)
  expect becomes_true(1s, () => screen(app).contains(expected))
}

fn start(expected: Str) -> HostProcess {
  app = start_command("deck.txt", has_terminal: true)
  expect becomes_true(1s, () => screen(app).contains(expected))
  app
}

fn quit(app: HostProcess) -> Int? {
  app.type_text(escape)
  app.wait_for_exit(1s)
}

test "Esc quits, and Ctrl-C isn't a success" with scenarios {
  with_deck(() => {
    expect quit(start("dog")) == 0

    app = start("dog")
    app.type_text("\x03")
    expect app.wait_for_exit(1s) == 130
  })
}

test "it says what's wrong with the deck or the terminal" with scenarios {
  with_deck(() => {
    write_file("bad.txt", "dog = perro\ncat = \n")
    expect run_command("bad.txt") == CommandResult {
      exit_code: 1,
      stderr: "mixup: can't use the deck: line 2: the answer is blank\n",
    }

    expect run_command("missing.txt").stderr.starts_with("mixup: can't read the deck")
    expect run_command("deck.txt").stderr.starts_with("mixup: can't use the terminal")
  })
}

test "a sitting runs to its end" with scenarios {
  with_deck(() => {
    app = start("dog")
    press(app, "perro\r", "Correct")
    press(app, "\rgato\r\r", "Nothing more is due today")
    expect quit(app) == 0
  })
}

test "an answer is kept however the program ends" with scenarios {
  signal: unix.SignalKind? = each(:kill, :term, :hup, none)
  with_deck(() => {
    app = start("dog")
    press(app, "perro\r", "Correct")
    if signal is some(kind) { app.signal(kind) } else { power_loss() }
    expect app.wait_for_exit(1s) is not none
    expect screen(start("cat")).contains("1 to go")
  })
}

test "a card comes back the next day, even from a deck that was edited" with scenarios {
  with_deck(() => {
    app = start("dog")
    press(app, "perro\r\rgato\r", "0 to go")
    expect quit(app) == 0

    write_file("deck.txt", "fish = pez\nCat = Gato\n")
    edited = start("fish")
    press(edited, "pez\r", "0 to go")
    expect quit(edited) == 0 and holds(read_file(progress_file), "perro")

    move_clock(24h)
    expect quit(start("2 to go")) == 0
  })
}

test "a second trainer is refused, unless it has a folder of its own" with scenarios {
  with_deck(() => {
    first = start("dog")
    second = start_command("deck.txt", has_terminal: true)
    expect second.wait_for_exit(1s) == 1 and screen(second).contains("another trainer")

    third = start_command("--data bob deck.txt", has_terminal: true)
    third.type_text("perro\r\rgato\r")
    press(first, "perro\r", "Correct")
    expect becomes_true(1s, () => holds(read_file("bob/progress.json"), "gato"))
    expect quit(first) == 0 and quit(third) == 0
    expect holds(read_file(progress_file), "perro") and not holds(read_file(progress_file), "gato")
  })
}

test "progress that can't be read is left alone" with scenarios {
  contents = each("", "shopping list", `{"schedules":[],"from_a_newer_version":1}`)
  with_deck(() => {
    write_file(progress_file, contents)
    app = start_command("deck.txt", has_terminal: true)
    expect app.wait_for_exit(1s) == 1 and screen(app).contains("can't read progress.json")
    expect read_file(progress_file) == contents
  })
}

test "a failed save is shown until a retry succeeds" with scenarios {
  with_deck(() => {
    app = start("dog")
    set_disk_fault(:full)
    press(app, "perro\r", "Your progress isn't saved")
    set_disk_fault(:ok)
    expect becomes_true(3s, () => not screen(app).contains("isn't saved"))
    expect holds(read_file(progress_file), "perro") and quit(app) == 0
  })
}

test "quitting with answers that can't be saved is a failure, and keeps the earlier ones"
    with scenarios {
  with_deck(() => {
    app = start("dog")
    press(app, "perro\r", "Correct")
    earlier = read_file(progress_file)
    set_disk_fault(:full)
    press(app, "\rgato\r", "Your progress isn't saved")
    expect quit(app) == 1 and screen(app).contains("your latest answers weren't saved")
    expect earlier is not none and read_file(progress_file) == earlier
  })
}

test "answers whose save failed are saved on the way out, if the disk has recovered"
    with scenarios {
  signal: unix.SignalKind? = each(:term, :hup, none)
  exit_code = if signal is none { 0 } else if signal == :term { 143 } else { 129 }
  with_deck(() => {
    app = start("dog")
    set_disk_fault(each(:full, :error))
    press(app, "perro\r", "Your progress isn't saved")
    set_disk_fault(:ok)
    if signal is some(kind) { app.signal(kind) } else { app.type_text(escape) }
    expect app.wait_for_exit(1s) == exit_code
    expect screen(start("cat")).contains("1 to go")
  })
}

test "a progress file that can't be opened isn't taken for a new learner" with scenarios {
  with_deck(() => {
    write_file("{progress_file}/inside", "")
    app = start_command("deck.txt", has_terminal: true)
    expect app.wait_for_exit(1s) == 1 and screen(app).contains("can't read progress.json")
  })
}

test "a miss and a mix-up are saved at once, and an unsettled doubt is neither" with scenarios {
  (keys, feedback, after_restart, is_saved) = each(
    ("lobo\r", "Not this time", "2 to go", true),
    ("pero\rm", "now linked", "see how they differ", true),
    ("pero\r", "Was it a typo", "2 to go", false),
  )
  with_deck(() => {
    write_file("deck.txt", "dog = perro\nbut = pero\n")
    press(start("dog"), keys, feedback)
    power_loss()
    expect holds(read_file(progress_file), "perro") == is_saved
    expect quit(start(after_restart)) == 0
  })
}

test "a tangled card's unsettled doubt is saved at once as its first reply" with scenarios {
  with_deck(() => {
    write_file("deck.txt", "dog = perro\nbut = pero\n")
    app = start("dog")
    press(app, "pero\rm", "now linked")
    expect quit(app) == 0

    move_clock(24h)
    press(start("Contrast round"), "pero\r", "Was it a typo")
    power_loss()
    press(start("Contrast round"), "perro\r", "perro earned no day")
  })
}

test "XDG_DATA_HOME comes before HOME" with scenarios {
  scenarios.run(main, autostart: false, settings: ["HOME=/home/ann", "XDG_DATA_HOME=/data"], () => {
    write_file("deck.txt", "dog = perro\n")
    press(start("dog"), "perro\r", "Correct")
    expect holds(read_file("/data/mixup/progress.json"), "perro")
    expect read_file(progress_file) is none
  })
}

test "it won't start without a deck, or a folder to save in" with scenarios {
  with_deck(() => {
    expect run_command("").exit_code == 2

    refused = run_command("--data deck.txt deck.txt")
    expect refused.exit_code == 1 and refused.stderr.starts_with("mixup: can't open the folder")
  })
}

test "progress that's restored during a sitting isn't overwritten" with scenarios {
  backup = `{"schedules":[[{"prompt":"cat","answer":"gato"},{"reviewed":"2020-01-01","gap":63}]]}`
  with_deck(() => {
    app = start("dog")
    press(app, "perro\r", "Correct")
    write_file(progress_file, backup)
    press(app, "\rgato\r", "0 to go")
    expect read_file(progress_file) == backup
    expect screen(app).contains("Your progress isn't saved: something else has changed")
    expect quit(app) == 1 and read_file(progress_file) == backup
  })
}

test "progress that's removed during a sitting is written again" with scenarios {
  with_deck(() => {
    app = start("dog")
    press(app, "perro\r", "Correct")
    remove_file(progress_file)
    press(app, "\rgato\r", "0 to go")
    expect not screen(app).contains("isn't saved") and quit(app) == 0
    expect holds(read_file(progress_file), "perro") and holds(read_file(progress_file), "gato")
  })
}

test "--new takes any whole number from 0 up" with scenarios {
  (limit, expected) =
    each(("0", "Nothing more is due"), ("1", "1 to go"), ("99999999999999999999999", "2 to go"))
  with_deck(() => press(start_command("deck.txt --new {limit}", has_terminal: true), "", expected))
}

test "a limit that isn't a whole number from 0 up is a wrong command line, and changes nothing"
    with scenarios {
  option = each("--new -1", "--new ten", "--new 1.5", "--new=", "--new")
  with_deck(() => {
    expect run_command("deck.txt {option}").exit_code == 2 and read_file(progress_file) is none
  })
}

test "meeting a card by its introduction is saved at once" with scenarios {
  with_deck(() => {
    app = start_command("deck.txt --teach", has_terminal: true)
    press(app, "", "New card")
    press(app, "\r", "gato")
    power_loss()
    press(start_command("deck.txt --teach", has_terminal: true), "", "Your answer")
  })
}

test "setting a card aside and bringing it back are saved at once" with scenarios {
  with_deck(() => {
    app = start("dog")
    press(app, "\r", "Not this time")
    press(app, "s", "cat")
    power_loss()
    press(start("1 to go"), "\ts\r", "No card is set aside")
    power_loss()
    expect quit(start("2 to go")) == 0
  })
}
