// mixup DECK [--new N] [--teach] [--data FOLDER]
//
// A typed flashcard trainer that notices which cards you mix up.
import cli
import io
import screen_io { ScreenIo }
import system
import terminal
import time { Date }
import zone { Zone }
import extra/term_ui as ui
import ./deck { Deck }
import ./pace { Pace, default_daily_limit }
import ./storage { Storage }
import ./trainer { Trainer }
import ./view { App }

// Any whole number will do. One that's too large for a Size is more than any deck has.
type Limit { cards: Size }

Limit is Shown {
  fn text(self) -> Text { "{@cards}" }
}

Limit is FromText {
  misfit = "must be a whole number from 0 up"

  fn read(text: Str) -> Limit? { Limit { cards: try text.bytes.parse_size_clamped() } }
}

// Trains you on the flashcards in DECK, and on the pairs of them that you mix up.
data Options {
  deck: cli.File,
  new: Limit = Limit { cards: default_daily_limit },  // meet up to N new cards a day
  teach: Bool,  // show each new card before asking it
  data: cli.File?,  // keep your progress in this folder, not in ~/.local/share/mixup
}

Options is cli.Cli { deck as "DECK", new as "--new N", data as "--data FOLDER" }

// How long the program has to finish after a signal such as SIGTERM.
const time_to_stop = 5s

const save_retry_interval = 2s

// Progress that couldn't be read is never overwritten, and nothing else changes a file.
claim before Storage.save(_, _) { Storage.load returned _ }

claim never uses files except [
  io.read_text,
  system.time_zone,
  Storage.open,
  Storage.load,
  Storage.save,
]

type Failure { message: LogLine }

fn load_deck(path: Path) -> Deck {
  text = io.read_text(path) catch e { fail Failure { message: "can't read the deck: {e}" } }
  Deck.parse(text) catch e { fail Failure { message: "can't use the deck: {e}" } }
}

fn open_storage(chosen: cli.File?) -> Storage {
  folder = if chosen is some(given) {
    given.path()
  } else {
    storage.default_folder() catch e {
      fail Failure { message: "{e}, so choose a folder with --data" }
    }
  }

  Storage.open(folder) catch e {
    if e.reason is :busy {
      fail Failure { message: "another trainer is using your progress, so quit that one first" }
    }

    fail Failure { message: "can't open the folder for your progress: {e}" }
  }
}

fn today(local: Zone) -> Date { local.to_local(Clock.now()).date }

// Practice goes on after a failed save, with a warning on the screen until a retry succeeds.
fn autosave(edit store: Storage, edit app: App, edit saved_changes: Size) {
  // Changes only count as saved once they are, and until then there's a warning.
  claim saved_changes == app.trainer.change_count or app.warning is not none
  claim if saved_changes != old saved_changes
      or (old app.warning is not none and app.warning is none) {
    any Storage.save(_, saved) returned _ { identical(saved, app.trainer.progress) }
  }

  if app.trainer.change_count == saved_changes { return }
  if app.warning is not none and not ui.every("retry", save_retry_interval) { return }

  store.save(app.trainer.progress) catch e {
    app.warning = "Your progress isn't saved: {e}"
    return
  }

  (saved_changes, app.warning) = (app.trainer.change_count, none)
}

fn run(options: Options) -> ui.Ending {
  local = zone.local(system.time_zone()) catch e {
    fail Failure { message: "can't tell the date: {e}" }
  }

  cards = load_deck(options.deck.path())
  var store = open_storage(options.data)
  history = store.load() catch e {
    fail Failure { message: "can't read progress.json, so it's been left as it is: {e}" }
  }

  pace = Pace { daily_limit: options.new.cards, teaches: options.teach }
  var app = App(Trainer(cards, history, today(local), pace)), saved_changes: Size = 0
  (ending, received) = terminal.full_screen(time_to_stop, screen => with ScreenIo = screen.io() {
    ui.run_without_undo((edit provider) => with ui.View = edit provider {
      view.show(edit app, today(local))
      autosave(edit store, edit app, edit saved_changes)
    })
  }) catch e {
    fail Failure { message: "can't use the terminal: {e}" }
  }

  // This takes effect when main returns.
  if received is some(signal) { Signals.exit_with_signal(signal) }

  if app.trainer.change_count != saved_changes {
    store.save(app.trainer.progress) catch e {
      fail Failure { message: "your latest answers weren't saved: {e}" }
    }
  }

  ending
}

fn main() -> u8 {
  options = cli.read<Options>("mixup") catch e { return cli.report(e) }
  ending = run(options) catch failure { return io.report(1, "mixup: {failure.message}") }
  match ending {
    :quit => 0
    :interrupted => 130  // as a shell reports Ctrl-C
  }
}
