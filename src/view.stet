// What the screen shows, and what each key does.
import time { Date }
import extra/term_ui as ui
import extra/tui { Color, Run, Style }
import ./deck { Card, Deck, Pair }
import ./differences { Piece }
import ./progress { NoDay }
import ./spelling
import ./styles { bad, doubtful, good, heading, muted, strong }
import ./summary { Summary }
import ./summary_view
import ./trainer { Attempt, Outcome, Question, Trainer }

// An idle screen is redrawn this often, so that it notices a new day.
const date_check_interval = 1m

pub type App {
  pub readonly trainer: Trainer,
  pub warning: Text? = none,
  typed: Text = "",
  is_summary_open: Bool = false,
}

pub fn App.new(take trainer: Trainer) -> App { App { trainer } }

// This runs several times for each key, so change the state only inside a handler.
pub fn show(edit app: App, today: Date) {
  ui.row(padding: (1, 0), () => {
    ui.label("Cards You Mix Up", style: strong)
    ui.spacer()
    ui.label("{app.trainer.questions_left().with_commas()} to go", style: muted)
  })

  ui.separator()
  if app.is_summary_open or app.trainer.stage is :finished {
    show_summary(edit app, today)
  } else {
    ui.column(height: :fill, gap: 1, padding: (2, 1), () => show_stage(edit app, today))
  }

  if app.trainer.stage is not :finished
      and ui.is_pressed(:tab, help: if app.is_summary_open { "back" } else { "summary" }) {
    app.is_summary_open = not app.is_summary_open
  }

  if app.warning is some(warning) {
    ui.row(padding: (1, 0), () => ui.text(warning, style: bad, width: :fill))
  }

  if ui.is_pressed(:escape, help: "quit") { ui.quit() }
  ui.row(padding: (1, 0), () => ui.key_help())
}

fn show_summary(edit app: App, today: Date) {
  _ = ui.every("date", date_check_interval)
  overview = Summary(app.trainer.deck, app.trainer.progress, today)
  if app.trainer.stage is :finished {
    if overview.has_work_today() {
      ui.label(" More is due now.", style: doubtful)
      if ui.is_pressed(:enter, help: "practice") { app.trainer.advance(today) }
    } else {
      ui.label(" Nothing more is due today.", style: good)
    }
  }

  summary_view.show(overview, today)
}

fn show_stage(edit app: App, today: Date) {
  match copy app.trainer.stage {
    :asking(question) => {
      show_question(question)
      read_reply(edit app, today)
    }
    :in_doubt(attempt, other, _) => {
      show_doubt(app.trainer.deck, attempt, other)
      if is_letter_pressed('t', help: "typo") {
        app.trainer.resolve_doubt(was_typo: true, today: today)
      }

      if is_letter_pressed('m', help: "mix-up") {
        app.trainer.resolve_doubt(was_typo: false, today: today)
      }
    }
    :answered(attempt, outcome) => {
      show_feedback(app.trainer.deck, attempt, outcome)
      if ui.is_pressed(:enter, help: "continue") { app.trainer.advance(today) }
    }
    :comparing(pair) => {
      show_comparison(pair)
      if ui.is_pressed(:enter, help: "continue") { app.trainer.advance(today) }
    }
    :finished => panic("a finished sitting shows the summary")
  }
}

// Caps Lock may be on.
fn is_letter_pressed(letter: Char, help: Str) -> Bool {
  ui.is_pressed(:char(letter), help: help) or ui.is_pressed(:char(letter.upper_ascii()))
}

fn show_question(question: Question) {
  pair = question.round else return ui.panel(
    "Prompt",
    padding: (1, 0),
    () => ui.text(question.card.prompt, style: strong),
  )

  ui.label("Contrast round", style: heading)
  ui.row(
    gap: 1,
    () => for card in [pair.first, pair.second] {
      (title, style) = if card.id == question.card.id {
        ("Prompt", strong)
      } else {
        ("Not to be confused with", muted)
      }

      ui.panel(
        title,
        width: :fill,
        padding: (1, 0),
        border_style: style,
        () => ui.text(card.prompt, style: style),
      )
    },
  )
}

fn show_comparison(pair: Pair) {
  prompts = differences.by_word(pair.first.prompt, pair.second.prompt)
  answers = differences.by_letter(pair.first.answer, pair.second.answer)
  ui.label("Contrast round: see how they differ", style: heading)
  ui.row(gap: 1, () => {
    compared_card(prompts.0, answers.0, :cyan)
    compared_card(prompts.1, answers.1, :yellow)
  })
}

fn compared_card(prompt: [Piece], answer: [Piece], color: Color) {
  ui.panel("", width: :fill, gap: 1, padding: (1, 1), border_style: Style { color }, () => {
    ui.styled_text(highlighted(prompt, color), align: :center)
    ui.styled_text(highlighted(answer, color), align: :center)
  })
}

// The underline shows a difference where there's no color.
fn highlighted(pieces: [Piece], color: Color) -> List<Run> {
  mark = Style { color, bold: true, underline: true }
  pieces.map(piece => Run { text: piece.text, style: if piece.differs { mark } else { Style {} } })
}

fn read_reply(edit app: App, today: Date) {
  ui.panel("Your answer", padding: (1, 0), () => {
    if ui.text_input(
      "reply",
      edit app.typed,
      placeholder: "Type it and press Enter, or just Enter if you don't know",
    ) {
      app.trainer.submit(replace(edit app.typed, ""), today)
    }
  })
}

fn show_doubt(deck: Deck, attempt: Attempt, other: Card) {
  show_question(attempt.question)
  ui.text(
    "? That's close, but it's also another card's answer. Was it a typo or a mix-up?",
    style: doubtful,
  )
  show_answers(deck, attempt, other, is_close: true)
}

fn show_feedback(deck: Deck, attempt: Attempt, outcome: Outcome) {
  show_question(attempt.question)
  match outcome {
    :right(_, _) => ui.text("✓ Correct", style: good)
    :typo => ui.text("~ Just a typo. It doesn't count, and you'll be asked again.", style: doubtful)
    :wrong => ui.text("✗ Not this time. You'll be asked again.", style: bad)
    :mix_up(_) => ui.text("⇄ That's another card's answer, so the two are now linked.", style: bad)
  }

  show_answers(
    deck,
    attempt,
    if outcome is :mix_up(other) { other } else { none },
    is_close: outcome is :typo,
  )
  if outcome is :right(untangled, no_day) {
    if attempt.question.round is not none and no_day is some(reason) {
      ui.text(
        "{attempt.question.card.answer} earned no day by this reply: {explanation(reason)}.",
        style: doubtful,
      )
    }

    for pair in untangled {
      ui.text("★ Untangled: {pair.first.answer} and {pair.second.answer}", style: good)
    }
  }
}

table explanation(reason: NoDay) -> Str {
  :mixed_up       => "it was in a mix-up today"
  :earned_already => "it has today's already"
  :not_first      => "it wasn't the first today"
  :other_answer   => "only its own answer does"
}

// `source` is the other card that has the reply as its answer, if there's one. If the reply
// `is_close`, the slip is highlighted.
fn show_answers(deck: Deck, attempt: Attempt, source: Card?, is_close: Bool) {
  card = attempt.question.card
  var typed: List<Run> = [Run { text: attempt.reply }]
  var answer: List<Run> = [Run { text: card.answer, style: strong }]

  // It may be close to one of the other answers instead.
  if is_close and spelling.could_be_typo(spelling.key(attempt.reply), card.id.answer) {
    (left, right) = differences.by_letter(attempt.reply, card.answer)
    (typed, answer) = (highlighted(left, :yellow), highlighted(right, :green))
  }

  ui.column(() => {
    if not attempt.reply.is_blank() { field("You typed", typed) }
    if source is some(other) { field("That's for", [Run { text: other.prompt }]) }
    field("Answer", answer)
    others = deck.other_answers(card.id)
    if not others.is_empty() { field("Also right", [Run { text: others.join(", ") }]) }
  })
}

fn field(name: Str, take value: List<Run>) {
  ui.row(() => {
    ui.label(name, style: muted, width: :fixed(12))
    ui.styled_text(value, width: :fill)
  })
}
