// mixup DECK
//
// A typed flashcard trainer that notices which cards you mix up.
import cli
import io
import screen_io { ScreenIo }
import terminal
import extra/term_ui as ui
import ./deck { Deck }

// Trains you on the flashcards in DECK, and on the pairs of them that you mix up.
data Options { deck: cli.File }

Options is cli.Cli { deck as "DECK" }

// How long the program has to finish after a signal such as SIGTERM.
const time_to_stop = 5s

type Failure { message: LogLine }

fn load_deck(path: Path) -> Deck {
  text = io.read_text(path) catch e { fail Failure { message: "can't read the deck: {e}" } }
  Deck.parse(text) catch e { fail Failure { message: "can't use the deck: {e}" } }
}

fn run(options: Options) -> ui.Ending {
  cards = load_deck(options.deck.path()).cards
  (ending, received) = terminal.full_screen(time_to_stop, screen => with ScreenIo = screen.io() {
    ui.run_without_undo((edit provider) => with ui.View = edit provider {
      ui.label(cards.size.with_noun("card", "cards"))
      if ui.is_pressed(:escape) { ui.quit() }
    })
  }) catch e {
    fail Failure { message: "can't use the terminal: {e}" }
  }

  // This takes effect when main returns.
  if received is some(signal) { Signals.exit_with_signal(signal) }
  ending
}

fn main() -> u8 {
  options = cli.read<Options>("mixup") catch e { return cli.report(e) }
  ending = run(options) catch failure { return io.report(1, "mixup: {failure.message}") }
  match ending {
    :quit => 0
    :interrupted => 130  // as a shell reports Ctrl-C
  }
}
