// The stages that are waiting in a sitting, and each way in which their order changes. Working out
// what's due is left to the caller.
import ./deck { Card, CardId, Deck, Pair }
import ./planning { contrast_round }
import ./progress { Progress }
import ./stage { Question, Stage, asks }

// How many other steps come before a missed question is asked again.
const steps_before_retry = 3

// How many new cards are introduced before they're asked.
const group_size = 5

// `introduced` counts the cards of a group whose introductions are under way.
pub type Queue { pub readonly stages: List<Stage>, introduced: Size = 0 }

pub fn Queue.new(take stages: List<Stage>) -> Queue { Queue { stages } }

// Returns `finished` if nothing is waiting.
pub fn Queue.take_next(edit self) -> Stage {
  if not @stages.any(stage => stage is :introducing(_)) { @introduced = 0 }
  if @stages.is_empty() { :finished } else { @stages.remove(0) }
}

pub fn Queue.ask_again(edit self, question: Question) {
  claim asks(@stages, question.card.id) and keeps_questions(old @stages, @stages)

  // A round that was brought back during a review stands in for its retry.
  if question.round is none and @stages.any(stage => stage.asked_card() == question.card.id) {
    return
  }

  @stages.insert(min(steps_before_retry, @stages.size), :asking(question))
}

// The round takes the place of any earlier one for this pair, and of its cards' reviews and
// introductions.
pub fn Queue.start_round(edit self, pair: Pair) {
  proved require pair.first.id != pair.second.id
  proved require every stage in @stages {
    if stage is :asking(Question { card, round: some(round) }) { round.has(card.id) }
  }

  claim @has_round_next(pair.first, pair.second)
  claim keeps_questions(old @stages, @stages)

  (asked, given) = (pair.first.id, pair.second.id)
  @stages.retain(stage => {
    if stage.round() is some(earlier) { return not (earlier.has(asked) and earlier.has(given)) }
    not stage.involves(asked) and not stage.involves(given)
  })

  @stages = contrast_round(pair, is_fresh: true) + replace(edit @stages, [])
}

// Takes out a card that's been set aside, and its rounds. Those may have stood in for other cards'
// reviews, or for their turns in other rounds, so what's `due` for those cards joins the queue.
pub fn Queue.remove_card(edit self, card: CardId, due: [Stage]) {
  claim every stage in @stages {
    due.has(stage) or ((old @stages).has(stage) and not stage.involves(card))
  }

  were_asked = asked_cards(@stages)
  @stages.retain(stage => not stage.involves(card))
  dropped = were_asked.difference(asked_cards(@stages))
  @add_after_rounds(due.filter(stage => stage.asked_card() is some(id) and dropped.has(id)))
}

// Adds what's `due` for a card that's been brought back. Its rounds stand in for their cards'
// reviews.
pub fn Queue.restore_card(edit self, card: CardId, due: [Stage]) {
  claim keeps_questions(old @stages, @stages)
  claim every stage in @stages { due.has(stage) or (old @stages).has(stage) }

  added = due.filter(stage => stage.involves(card))
  covered = asked_cards(added)
  @stages.retain(stage => match stage {
    :asking(question) if question.round is none => not covered.has(question.card.id)
    else => true
  })

  @add_after_rounds(added)
}

fn Queue.add_after_rounds(edit self, take added: List<Stage>) {
  claim every stage in old @stages + old added { @stages.has(stage) }

  rest = @stages.split_off(@stages.find_where(stage => stage.round() is none) else @stages.size)
  @stages.append(added)
  @stages.append(rest)
}

fn asked_cards(stages: [Stage]) -> Set<CardId> {
  Set.of(stages.filter_map(stage => stage.asked_card()))
}

// Drops the new cards that there's no `room` for, which are the last in the deck. One that's
// staying `on_screen` keeps its place.
pub fn Queue.keep_within_limit(
  edit self,
  room: Size,
  deck: Deck,
  progress: Progress,
  on_screen: CardId? = none,
) {
  claim keeps_reviews(old @stages, @stages, progress)
  claim if on_screen is none and room == 0 {
    every stage in @stages { stage.unmet_card(progress) is none }
  }

  room_for_others = if on_screen is not none and room > 0 { room - 1 } else { room }
  coming = @unmet_cards(progress, except: on_screen)
  if coming.size <= room_for_others { return }

  kept = Set.of(deck.cards.keys().filter(id => coming.has(id)).first_items(room_for_others))
  @stages.retain(stage => if stage.unmet_card(progress) is some(id) {
    kept.has(id) or id == on_screen
  } else {
    true
  })
}

// Adds the first of today's new `cards` that the sitting lacks, at its place in the deck's order.
// `shown` is the stage on the screen.
pub fn Queue.add_new_card(
  edit self,
  cards: [Card],
  progress: Progress,
  shown: Stage,
  teaches: Bool,
) {
  on_screen = shown.unmet_card(progress)
  coming = @unmet_cards(progress, except: on_screen)
  at = cards.find_where(each => each.id != on_screen and not coming.has(each.id)) else return

  earlier = Set.of(cards[..at].map(each => each.id))
  later = coming.filter(id => not earlier.has(id))
  ask_at =
    @stages.find_where(stage => stage.asked_card() is some(id) and later.has(id)) else @stages.size
  @stages.insert(ask_at, :asking(Question { card: cards[at] }))
  if teaches {
    @stages.insert(@place_to_introduce(later, shown) else ask_at, :introducing(cards[at]))
  }
}

// A place among the other introductions, before those of the `later` cards, or none if they're
// over.
fn Queue.place_to_introduce(self, later: Set<CardId>, shown: Stage) -> Int? {
  if @stages.find_where(stage => stage is :introducing(card) and later.has(card.id)) is some(next) {
    return next
  }

  if @stages.find_last_where(stage => stage is :introducing(_)) is some(last) { return last + 1 }
  if shown is :introducing(_) { 0 } else { none }
}

// Once a whole group has been introduced, its questions go before the rest of the new cards.
pub fn Queue.count_introduction(edit self, progress: Progress) {
  @introduced += 1
  if @introduced != group_size { return }

  @introduced = 0
  @stages = @stages.filter(stage => stage.unmet_card(progress) is none)
    + @stages.filter(stage => stage.unmet_card(progress) is not none)
}

fn Queue.unmet_cards(self, progress: Progress, except: CardId?) -> Set<CardId> {
  Set.of(@stages.filter_map(stage => stage.unmet_card(progress)).filter(id => id != except))
}

pub spec fn Queue.has_round_next(self, asked: Card, other: Card) -> Bool {
  @stages.size >= 3
    and @stages[0] is :comparing(pair)
    and pair.first == asked
    and pair.second == other
    and @stages[1] is :asking(first)
    and first.card == asked
    and @stages[2] is :asking(second)
    and second.card == other
}

// No review or part of a round has been dropped.
pub spec fn keeps_reviews(before: [Stage], after: [Stage], progress: Progress) -> Bool {
  every stage in before { stage.unmet_card(progress) is not none or after.has(stage) }
}

// A card that was waiting to be asked still is.
pub spec fn keeps_questions(before: [Stage], after: [Stage]) -> Bool {
  every stage in before {
    if stage is :asking(question) { asks(after, question.card.id) }
  }
}

// The same, apart from new cards, which a mix-up can leave no room for.
pub spec fn keeps_met_cards(before: [Stage], after: [Stage], progress: Progress) -> Bool {
  every stage in before {
    if stage is :asking(question) and not progress.is_new(question.card.id) {
      asks(after, question.card.id)
    }
  }
}
