// Follows a learner over several days, by the keys that they press and the screens that they see.
import json
import extra/term_ui as ui
import ./deck { Deck }
import ./fixtures { day }
import ./pace { Pace }
import ./progress { Progress }
import ./trainer { Trainer }
import ./view { App }

pub data Desk { app: App, session: ui.Session, today: Int, pace: Pace }

pub fn Desk.new(cards: Str, saved: Str = `{}`, today: Int = 1, pace: Pace = Pace {}) -> Desk {
  trainer = Trainer(Deck.parse(cards), json.decode_saved<Progress>(saved), day(today), pace)
  Desk { app: App(trainer), session: ui.Session.new((80, 24)), today, pace }
}

// Quits, and starts again from what was saved.
pub fn Desk.start(edit self, today: Int) {
  saved = json.decode_saved<Progress>(json.encode(@app.trainer.progress))
  @app = App(Trainer(@app.trainer.deck, saved.with_updated_ids(), day(today), @pace))
  @today = today
}

// Returns the screen's words after these keys, with one space between them.
pub fn Desk.press(edit self, keys: Str) -> Text {
  @session.send_keys(keys)
  frame = @session.render((edit provider) => with ui.View = edit provider {
    view.show(edit @app, day(@today))
  })

  frame.text().words().list().join(" ")
}

// Gets the rest of the sitting right, and returns the screen after each reply.
pub fn Desk.finish(edit self, for_car: Str = "carro") -> List<Text> {
  var verdicts = List<Text>()
  loop {
    match copy @app.trainer.stage {
      :asking(question) => {
        reply = if question.card.prompt == "car" { for_car } else { question.card.answer[..] }
        verdict = @press("{reply}\r")
        expect verdict.contains("✓ Correct")
        verdicts.push(verdict)
      }
      :introducing(_) | :answered(_, _) | :comparing(_) => _ = @press("\r")
      :in_doubt(_, _, _) => panic("a look-alike is still on the screen")
      :finished => return verdicts
    }
  }
}

pub fn Desk.expect_shown(edit self, rows: [Str]) {
  for row in rows { expect @press("").contains(row) }
}
