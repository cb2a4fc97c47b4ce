// What the screen shows, and what each key does.
import time { Date }
import extra/term_ui as ui
import extra/tui { Color, Run, Style }
import ./deck { Card, Deck, Pair }
import ./differences { Piece }
import ./grading { Likeness }
import ./page { Block, Field, Page, Panel }
import ./progress { NoDay }
import ./reply { Reply }
import ./stage { Attempt, Doubt, Outcome, Question }
import ./styles { bad, doubtful, good, heading, muted, strong }
import ./summary { Summary }
import ./summary_view
import ./trainer { Trainer }

// An idle screen is redrawn this often, so that it notices a new day.
const date_check_interval = 1m

// A sitting that has ended shows the summary in place of `practice`.
type Screen = practice | summary | set_aside

// `selected` is a position in the list of cards that are set aside. `just_set_aside` lasts until
// the learner goes on from the next verdict or introduction.
pub type App {
  pub readonly trainer: Trainer,
  pub warning: Text? = none,
  typed: Text = "",
  screen: Screen = :practice,
  selected: Size = 0,
  just_set_aside: Card? = none,
}

pub fn App.new(take trainer: Trainer) -> App { App { trainer } }

// This runs several times for each key, so change the state only inside a handler.
pub fn show(edit app: App, today: Date) {
  ui.row(padding: (1, 0), () => {
    ui.label("Cards You Mix Up", style: strong)
    ui.spacer()
    ui.label("{app.trainer.questions_left().with_commas()} to go", style: muted)
  })

  match app.screen {
    :practice if app.trainer.stage is not :finished => show_stage(edit app, today)
    :practice | :summary => show_summary(edit app, today)
    :set_aside => show_set_aside(edit app, today)
  }

  if app.warning is some(warning) {
    ui.row(padding: (1, 0), () => ui.text(warning, style: bad, width: :fill))
  }

  if ui.is_pressed(:escape, help: "quit") { ui.quit() }
  ui.row(padding: (1, 0), () => ui.key_help())
}

fn show_summary(edit app: App, today: Date) {
  _ = ui.every("date", date_check_interval)
  overview = Summary(app.trainer.deck, app.trainer.progress, today, app.trainer.pace)
  has_ended = app.trainer.stage is :finished
  summary_view.show(overview, today, has_ended)
  if (has_ended and overview.has_work_today() and ui.is_pressed(:enter, help: "practice"))
      or ((not has_ended or app.trainer.questions_left() > 0)
        and ui.is_pressed(:tab, help: "back")) {
    app.screen = :practice
    if has_ended { app.trainer.advance(today) }
  }

  if is_letter_pressed('s', help: "cards set aside") {
    (app.screen, app.selected) = (:set_aside, 0)
  }
}

fn show_set_aside(edit app: App, today: Date) {
  cards = app.trainer.deck.cards.filter_map((id, card) => if app.trainer.progress.aside.has(id) {
    card
  } else {
    none
  })

  app.selected = summary_view.show_set_aside(cards, app.selected)
  if cards.get(app.selected) is some(card) and ui.is_pressed(:enter, help: "bring back") {
    app.trainer.bring_back(card.id, today)
  }

  if ui.is_pressed(:tab, help: "summary") { app.screen = :summary }
}

fn show_stage(edit app: App, today: Date) {
  stage = copy app.trainer.stage
  screen = match stage {
    :introducing(card) => introduction_page(card)
    :asking(question) => question_page(question)
    :in_doubt(doubt) => doubt_page(app.trainer.deck, doubt)
    :answered(attempt, outcome) => feedback_page(app.trainer.deck, attempt, outcome)
    :comparing(pair) => comparison_page(pair)
    :finished => panic("a finished sitting shows the summary")
  }

  show_notice(app)
  screen.show(() => read_reply(edit app, today))
  if stage is :in_doubt(_) {
    if is_letter_pressed('t', help: "typo") {
      app.trainer.resolve_doubt(was_typo: true, today: today)
    }

    if is_letter_pressed('m', help: "mix-up") {
      app.trainer.resolve_doubt(was_typo: false, today: today)
    }
  }

  if stage is :introducing(_) and ui.is_pressed(:enter, help: "continue") {
    app.just_set_aside = none
    app.trainer.meet(today)
  }

  if (stage is :answered(_, _) | :comparing(_)) and ui.is_pressed(:enter, help: "continue") {
    if stage is :answered(_, _) { app.just_set_aside = none }
    app.trainer.advance(today)
  }

  if stage.card_to_set_aside() is some(card) and is_letter_pressed('s', help: "set aside") {
    app.just_set_aside = card
    app.trainer.set_aside(today)
  }

  if ui.is_pressed(:tab, help: "summary") { app.screen = :summary }
}

// The notice takes the place of the line below the title, so that it costs a low window no row.
fn show_notice(app: App) {
  if app.just_set_aside is some(card) and app.trainer.progress.aside.has(card.id) {
    ui.row(
      padding: (1, 0),
      () => ui.label("Set aside: {card.prompt}", style: doubtful, width: :fill),
    )
  } else {
    ui.separator()
  }
}

fn read_reply(edit app: App, today: Date) {
  if ui.text_input(
    "reply",
    edit app.typed,
    placeholder: "Type it and press Enter, or just Enter if you don't know",
  ) {
    app.trainer.submit(Reply(replace(edit app.typed, "")), today)
  }
}

// Caps Lock may be on.
fn is_letter_pressed(letter: Char, help: Str) -> Bool {
  ui.is_pressed(:char(letter), help: help) or ui.is_pressed(:char(letter.upper_ascii()))
}

fn prompt_blocks(question: Question) -> List<Block> {
  pair = question.round else return [
    :panels([
      Panel { title: "Prompt", paragraphs: [[Run { text: question.card.prompt, style: strong }]] },
    ]),
  ]

  panels = [pair.first, pair.second].map(card => {
    (title, style) = if card.id == question.card.id {
      ("Prompt", strong)
    } else {
      ("Not to be confused with", muted)
    }

    Panel { title, paragraphs: [[Run { text: card.prompt, style }]], border: style }
  })

  [:text("Contrast round", heading), :panels(panels)]
}

// In a low window, these two stand in for `prompt_blocks`.
fn prompt_line(question: Question) -> Block {
  :fields([Field { name: "Prompt", value: [Run { text: question.card.prompt, style: strong }] }])
}

fn round_line(question: Question) -> List<Block> {
  pair = question.round else return []
  other = if pair.first.id == question.card.id { pair.second } else { pair.first }
  [:text("Contrast round. Not to be confused with: {other.prompt}", muted)]
}

fn introduction_page(card: Card) -> Page {
  question = Question { card }
  title = Block.text("New card", heading)
  answer =
    Block.fields([Field { name: "Answer", value: [Run { text: card.answer, style: strong }] }])
  Page {
    roomy: [title] + prompt_blocks(question) + [answer],
    essential: [title, prompt_line(question), answer],
  }
}

fn question_page(question: Question) -> Page {
  Page {
    roomy: prompt_blocks(question) + [:reply_box],
    essential: [prompt_line(question), :reply_box],
    extra: round_line(question),
  }
}

fn comparison_page(pair: Pair) -> Page {
  prompts = differences.by_word(pair.first.prompt, pair.second.prompt)
  answers = differences.by_letter(pair.first.answer, pair.second.answer)
  title = Block.text("Contrast round: see how they differ", heading)
  cards: List<Panel> = [
    compared_card(prompts.0, answers.0, :cyan),
    compared_card(prompts.1, answers.1, :yellow),
  ]
  Page {
    roomy: [title, :panels(cards.map(card => Panel { ..card, spacing: 1 }))],
    essential: [title, :panels(cards)],
  }
}

fn compared_card(prompt: [Piece], answer: [Piece], color: Color) -> Panel {
  Panel {
    paragraphs: [highlighted(prompt, color), highlighted(answer, color)],
    border: Style { color },
    align: :center,
  }
}

// The underline shows a difference where there's no color.
fn highlighted(pieces: [Piece], color: Color) -> List<Run> {
  mark = Style { color, bold: true, underline: true }
  pieces.map(piece => Run { text: piece.text, style: if piece.differs { mark } else { Style {} } })
}

// `source` is the other card that has the reply as its answer, if there's one. Only a typo or a
// look-alike has a `likeness`. `caveats` count as part of the verdict, and `news` doesn't.
data Feedback {
  verdict: Block,
  source: Card? = none,
  likeness: Likeness? = none,
  caveats: List<Block> = [],
  news: List<Block> = [],
}

fn doubt_page(deck: Deck, doubt: Doubt) -> Page {
  verdict = Block.text(
    "? That's close, but it's also another card's answer. Was it a typo or a mix-up?",
    doubtful,
  )
  answer_page(deck, doubt.attempt, Feedback {
    verdict,
    source: doubt.other,
    likeness: doubt.likeness,
  })
}

fn feedback_page(deck: Deck, attempt: Attempt, outcome: Outcome) -> Page {
  feedback = match outcome {
    :right(untangled, no_day) => Feedback {
      verdict: :text("✓ Correct", good),
      caveats: no_day_line(attempt.question, no_day),
      news: untangled.map(
        pair => Block.text("★ Untangled: {pair.first.answer} and {pair.second.answer}", good)
      ),
    }
    :typo(likeness) => Feedback {
      verdict: :text("~ Just a typo. It doesn't count, and you'll be asked again.", doubtful),
      likeness,
    }
    :wrong => Feedback { verdict: :text("✗ Not this time. You'll be asked again.", bad) }
    :mix_up(other) => Feedback {
      verdict: :text("⇄ That's another card's answer, so the two are now linked.", bad),
      source: other,
    }
  }

  answer_page(deck, attempt, feedback)
}

fn no_day_line(question: Question, no_day: NoDay?) -> List<Block> {
  if question.round is none { return [] }
  reason = no_day else return []
  [:text("{question.card.answer} earned no day by this reply: {explanation(reason)}.", doubtful)]
}

table explanation(reason: NoDay) -> Str {
  :mixed_up       => "it was in a mix-up today"
  :earned_already => "it has today's already"
  :not_first      => "it wasn't the first today"
  :other_answer   => "only its own answer does"
}

// A reply as it's shown, with the card's own answer and the others that its prompt accepts.
data Spellings { typed: List<Run>, answer: List<Run>, also: List<Run> }

fn spellings(typed: Str, card: Card, others: [Text], likeness: Likeness?) -> Spellings {
  plain = Spellings {
    typed: [Run { text: typed }],
    answer: [Run { text: card.answer, style: strong }],
    also: [Run { text: others.join(", ") }],
  }

  (meant, (left, right)) = match likeness {
    some(:only_marks_differ(accepted)) => (accepted, differences.marks(typed, accepted.answer))
    some(:near_own_answer) => (card, differences.slips(typed, card.answer))
    some(:near_other_answer) | none => return plain
  }

  (given, wanted) = (highlighted(left, :yellow), highlighted(right, :green))
  if meant == card { return Spellings { ..plain, typed: given, answer: wanted } }

  rest = others.filter(text => text != meant.answer).map(text => ", {text}")
  Spellings { ..plain, typed: given, also: wanted + [Run { text: rest.join("") }] }
}

fn answer_page(deck: Deck, attempt: Attempt, feedback: Feedback) -> Page {
  card = attempt.question.card
  others = deck.other_answers(card.id)
  Spellings { typed, answer, also } =
    spellings(attempt.reply.typed, card, others, feedback.likeness)

  var above = List<Field>(), below = List<Field>()
  if not attempt.reply.typed.is_blank() { above.push(Field { name: "You typed", value: typed }) }
  if feedback.source is some(other) {
    above.push(Field { name: "That's for", value: [Run { text: other.prompt }] })
  }

  own = Field { name: "Answer", value: answer }
  if not others.is_empty() { below.push(Field { name: "Also right", value: also }) }

  Page {
    roomy: prompt_blocks(attempt.question)
      + [feedback.verdict, :fields(above + [own] + below)]
      + feedback.caveats
      + feedback.news,
    essential: [prompt_line(attempt.question), feedback.verdict]
      + feedback.caveats
      + [:fields([own])],
    extra: feedback.news + [:fields(above + below)] + round_line(attempt.question),
  }
}
