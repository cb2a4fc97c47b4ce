// The stages of a sitting. Each is one thing that's on the screen, or waiting for its turn.
import time { Date }
import ./deck { Card, CardId, Deck, Pair }
import ./grading { Likeness }
import ./progress { NoDay, Progress }
import ./reply { Reply }

// `round` is none for an ordinary review.
pub data Question { card: Card, round: Pair? = none }

pub data Attempt { question: Question, reply: Reply }

pub type Outcome =
  | right(untangled: List<Pair>, no_day: NoDay?)
  | typo(Likeness)
  | wrong
  | mix_up(other: Card)

// A reply that's `other`'s answer, but may be a typo, which would give back the day that it `used`.
pub data Doubt { attempt: Attempt, other: Card, likeness: Likeness, used: Date? }

// The two largest are boxed, since a queue may hold two stages for each card of a large deck.
pub type Stage =
  | introducing(Card)
  | asking(Question)
  | in_doubt(Box<Doubt>)
  | answered(Box<Attempt>, Outcome)
  | comparing(Pair)
  | finished

// The pair whose contrast round this stage is a part of.
pub fn Stage.round(self) -> Pair? {
  match self {
    :asking(question) => question.round
    :comparing(pair) => pair
    :in_doubt(doubt) => doubt.attempt.question.round
    :answered(attempt, _) => attempt.question.round
    :introducing(_) | :finished => none
  }
}

// The card that this stage asks, whether in a review or in a round.
pub fn Stage.asked_card(self) -> CardId? {
  if self is :asking(question) { question.card.id } else { none }
}

// Whether this stage introduces or asks the card, or is a part of one of its rounds.
pub fn Stage.involves(self, card: CardId) -> Bool {
  if @round() is some(pair) { return pair.has(card) }
  @asked_card() == card or (self is :introducing(shown) and shown.id == card)
}

// The card that this stage would bring in, if it's still new. Only these count toward the limit.
pub fn Stage.unmet_card(self, progress: Progress) -> CardId? {
  card = match self {
    :introducing(shown) => shown
    :asking(question) if question.round is none => question.card
    :in_doubt(Doubt { attempt, .. }) if attempt.question.round is none => attempt.question.card
    else => return none
  }

  if progress.is_new(card.id) { card.id } else { none }
}

// A card can be set aside at its introduction, or at the verdict on a reply to it.
pub fn Stage.card_to_set_aside(self) -> Card? {
  match self {
    :introducing(card) => card
    :answered(attempt, _) => attempt.question.card
    :asking(_) | :in_doubt(_) | :comparing(_) | :finished => none
  }
}

pub spec fn asks(stages: [Stage], card: CardId) -> Bool {
  any stage in stages { stage is :asking(question) and question.card.id == card }
}

pub spec fn is_from(deck: Deck, card: Card) -> Bool { deck.cards.get(card.id) == card }

pub spec fn Question.fits(self, deck: Deck) -> Bool {
  is_from(deck, @card)
    and if @round is some(pair) {
      is_from(deck, pair.first)
        and is_from(deck, pair.second)
        and (@card.id == pair.first.id or @card.id == pair.second.id)
    }
}

// Only the deck's cards are asked, a round only asks its own two, and a doubt is between two cards.
pub spec fn Stage.fits(self, deck: Deck) -> Bool {
  match self {
    :introducing(card) => is_from(deck, card)
    :asking(question) => question.fits(deck)
    :in_doubt(Doubt { attempt, other, .. }) =>
      attempt.question.fits(deck) and is_from(deck, other) and other.id != attempt.question.card.id
    :answered(_, _) | :comparing(_) | :finished => true
  }
}

pub spec fn Question.avoids(self, aside: Set<CardId>) -> Bool {
  not aside.has(@card.id)
    and if @round is some(pair) {
      not aside.has(pair.first.id) and not aside.has(pair.second.id)
    }
}

pub spec fn Stage.avoids(self, aside: Set<CardId>) -> Bool {
  match self {
    :introducing(card) => not aside.has(card.id)
    :asking(question) => question.avoids(aside)
    :in_doubt(Doubt { attempt, .. }) => attempt.question.avoids(aside)
    :comparing(pair) => not aside.has(pair.first.id) and not aside.has(pair.second.id)
    :answered(_, _) | :finished => true
  }
}

// Whether this stage may be put in the queue.
pub spec fn Stage.can_wait(self, deck: Deck, progress: Progress) -> Bool {
  (self is :introducing(_) | :asking(_) | :comparing(_)) and @fits(deck) and @avoids(progress.aside)
}
