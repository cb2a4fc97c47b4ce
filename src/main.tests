// These tests run the real main on a simulated machine, with a terminal of 80 by 24.
import extra/tui
import server/scenarios {
  CommandResult, HostProcess, becomes_true, run_command, start_command, write_file,
}

const escape = "\x1b"

fn with_deck(scene: fn()) {
  scenarios.run(main, autostart: false, () => {
    write_file("deck.txt", "dog = perro\ncat = gato\n")
    scene()
  })
}

fn screen(app: HostProcess) -> Text {
  var pane = tui.Pane.new(80, 24, 0)
  _ = pane.push(app.terminal_output().bytes)
  pane.frame(0).text()
}

// Types the keys, and waits for the screen to show the text.
fn press(app: HostProcess, keys: Str, expected: Str) {
  app.type_text(keys)
  expect becomes_true(1s, () => screen(app).contains(expected))
}

fn start(expected: Str) -> HostProcess {
  app = start_command("deck.txt", has_terminal: true)
  expect becomes_true(1s, () => screen(app).contains(expected))
  app
}

fn quit(app: HostProcess) -> Int? {
  app.type_text(escape)
  app.wait_for_exit(1s)
}

test "Esc quits, and Ctrl-C isn't a success" with scenarios {
  with_deck(() => {
    expect quit(start("dog")) == 0

    app = start("dog")
    app.type_text("\x03")
    expect app.wait_for_exit(1s) == 130
  })
}

test "it says what's wrong with the deck or the terminal" with scenarios {
  with_deck(() => {
    write_file("bad.txt", "dog = perro\ncat = \n")
    expect run_command("bad.txt") == CommandResult {
      exit_code: 1,
      stderr: "mixup: can't use the deck: line 2: the answer is blank\n",
    }

    expect run_command("missing.txt").stderr.starts_with("mixup: can't read the deck")
    expect run_command("deck.txt").stderr.starts_with("mixup: can't use the terminal")
  })
}

test "a sitting runs to its end" with scenarios {
  with_deck(() => {
    app = start("dog")
    press(app, "perro\r", "Correct")
    press(app, "\rgato\r\r", "Nothing more is due today")
    expect quit(app) == 0
  })
}
