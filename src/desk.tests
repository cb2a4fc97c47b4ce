// Follows a learner over several days, by the keys that they press and the screens that they see.
import json
import extra/term_ui as ui
import extra/tui
import ./deck { Deck }
import ./fixtures { day, number_deck }
import ./pace { Pace }
import ./progress { Progress }
import ./storage
import ./trainer { Trainer }
import ./view { App }

// Sizes of window to generate. With fewer columns, "Window too small" wouldn't fit on one row.
pub type Columns = Int where 16 <= it <= 100
pub type Rows = Int where 1 <= it <= 30

// What each verdict says.
pub const correct = "✓ Correct"
pub const typo = "Just a typo"
pub const miss = "Not this time"
pub const doubt = "Was it a typo or a mix-up?"

pub data Desk { app: App, session: ui.Session, today: Int, pace: Pace }

pub fn Desk.new(cards: Str, saved: Str = `{}`, today: Int = 1, pace: Pace = Pace {}) -> Desk {
  trainer = Trainer(Deck.parse(cards), Progress.from_saved(saved), day(today), pace)
  Desk { app: App(trainer), session: ui.Session.new((80, 24)), today, pace }
}

pub fn with_limit(daily_limit: Size) -> Desk { Desk(number_deck, pace: Pace { daily_limit }) }

pub fn taught(daily_limit: Size) -> Desk {
  Desk(number_deck, pace: Pace { daily_limit, teaches: true })
}

// Starts on day 1 with no progress, and gets the cards before this one right.
pub fn asking(prompt: Str, cards: Str) -> Desk {
  var desk = Desk(cards)
  while copy desk.app.trainer.stage is :asking(question) and question.card.prompt != prompt {
    _ = desk.press("{question.card.answer}\r\r")
  }

  desk
}

// Quits, and starts again from what was saved.
pub fn Desk.start(edit self, today: Int) {
  saved = Progress.from_saved(json.encode(@app.trainer.progress))
  @app = App(Trainer(@app.trainer.deck, saved, day(today), @pace))
  @today = today
}

pub fn Desk.warn_of_failed_save(edit self) {
  @app.warning = "Your progress isn't saved: {storage.ChangedElsewhere {}}"
}

pub fn Desk.frame_after(edit self, keys: Str) -> tui.Frame {
  @session.send_keys(keys)
  @session.render((edit provider) => with ui.View = edit provider {
    view.show(edit @app, day(@today))
  })
}

// Returns the screen's words after these keys, with one space between them.
pub fn Desk.press(edit self, keys: Str) -> Text {
  @frame_after(keys).text().words().list().join(" ")
}

pub fn Desk.expect_shown(edit self, rows: [Str]) {
  for row in rows { expect @press("").contains(row) }
}

pub fn Desk.link_count(self) -> Int { @app.trainer.progress.confusions.size }

pub fn expect_unlinked(cards: Str, prompt: Str, reply: Str, verdict: Str) {
  var desk = asking(prompt, cards)
  expect desk.press("{reply}\r").contains(verdict) and desk.link_count() == 0
}

// Each part has to be shown that many times, unless the window is said to be too small.
pub fn Desk.expect_whole(edit self, keys: Str, parts: [(Str, Int)], must_fit: Bool) {
  // The reply is pasted, since typing a long one key by key would be slow.
  (reply, some(rest)) = keys.cut('\r') else panic("the keys include Enter")
  screen = @press("\x1b[200~{reply}\x1b[201~\r{rest}")
  if screen.contains("Window too small") {
    expect not must_fit
  } else {
    for (part, times) in parts {
      expect screen.replace(" ", "").count(part.replace(" ", "")) >= times
    }
  }
}

// `steps` has the prompts in order, with a comparison in brackets and a plus before an
// introduction. `verdicts` has the screen after each reply.
pub data Transcript { steps: Text, verdicts: List<Text> }

// Gets the rest of the sitting right. A prompt that's in `replies` gets the reply beside it, and
// any other gets its card's own answer.
pub fn Desk.finish(edit self, replies: [(Str, Str)] = []) -> Transcript {
  var steps = List<Text>(), verdicts = List<Text>()
  loop {
    match copy @app.trainer.stage {
      :asking(question) => {
        card = question.card
        reply = replies.first_where(((prompt, _)) => prompt == card.prompt)?.1 else card.answer[..]
        verdict = @press("{reply}\r")
        expect verdict.contains(correct)
        steps.push(card.prompt)
        verdicts.push(verdict)
      }
      :comparing(pair) => steps.push("[{pair.first.prompt} {pair.second.prompt}]")
      :introducing(card) => {
        @expect_shown(["New card", card.prompt, "Answer {card.answer}"])
        steps.push("+{card.prompt}")
      }
      :answered(_, _) => {}
      :in_doubt(_) => panic("a look-alike is still on the screen")
      :finished => return Transcript { steps: steps.join(" "), verdicts }
    }

    _ = @press("\r")
  }
}
