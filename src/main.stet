// mixup DECK
//
// A typed flashcard trainer that notices which cards you mix up.
import cli
import io
import screen_io { ScreenIo }
import system
import terminal
import time { Date }
import zone { Zone }
import extra/term_ui as ui
import ./deck { Deck }
import ./progress { Progress }
import ./trainer { Trainer }
import ./view { App }

// Trains you on the flashcards in DECK, and on the pairs of them that you mix up.
data Options { deck: cli.File }

Options is cli.Cli { deck as "DECK" }

// How long the program has to finish after a signal such as SIGTERM.
const time_to_stop = 5s

type Failure { message: LogLine }

fn load_deck(path: Path) -> Deck {
  text = io.read_text(path) catch e { fail Failure { message: "can't read the deck: {e}" } }
  Deck.parse(text) catch e { fail Failure { message: "can't use the deck: {e}" } }
}

fn today(local: Zone) -> Date { local.to_local(Clock.now()).date }

fn run(options: Options) -> ui.Ending {
  local = zone.local(system.time_zone()) catch e {
    fail Failure { message: "can't tell the date: {e}" }
  }

  var app = App(Trainer(load_deck(options.deck.path()), Progress(), today(local)))
  (ending, received) = terminal.full_screen(time_to_stop, screen => with ScreenIo = screen.io() {
    ui.run_without_undo((edit provider) => with ui.View = edit provider {
      view.show(edit app, today(local))
    })
  }) catch e {
    fail Failure { message: "can't use the terminal: {e}" }
  }

  // This takes effect when main returns.
  if received is some(signal) { Signals.exit_with_signal(signal) }
  ending
}

fn main() -> u8 {
  options = cli.read<Options>("mixup") catch e { return cli.report(e) }
  ending = run(options) catch failure { return io.report(1, "mixup: {failure.message}") }
  match ending {
    :quit => 0
    :interrupted => 130  // as a shell reports Ctrl-C
  }
}
