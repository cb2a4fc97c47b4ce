// Plans a sitting: which rounds, reviews and new cards it has, and in what order.
import time { Date }
import ./confusion { Confusion }
import ./deck { CardId, Deck, Pair }
import ./pace { Pace, is_all_done, met_count }
import ./progress { Progress, is_round_due }
import ./stage { Question, Stage, asks, is_from }

// Just after a mix-up, the pair is taught and then asked. On a later day it's asked first, so that
// the answers come from memory.
pub fn contrast_round(pair: Pair, is_fresh: Bool) -> List<Stage> {
  first = Stage.asking(Question { card: pair.first, round: pair })
  second = Stage.asking(Question { card: pair.second, round: pair })
  if is_fresh { [:comparing(pair), first, second] } else { [first, second, :comparing(pair)] }
}

spec fn is_pair_of(link: Confusion, pair: Pair) -> Bool {
  pair.first.id == link.first.card and pair.second.id == link.second.card
}

// Whether this is the review of a card that's due, or part of a contrast round that is.
spec fn is_due(stage: Stage, deck: Deck, progress: Progress, today: Date) -> Bool {
  match stage {
    :asking(Question { round: some(pair), .. })
      | :comparing(pair) => any link in progress.confusions {
        is_round_due(link, deck, progress, today) and is_pair_of(link, pair)
      }
    :asking(Question { card, .. }) => deck.cards.has(card.id) and progress.is_due(card.id, today)
    :introducing(_) | :in_doubt(_) | :answered(_, _) | :finished => false
  }
}

// Contrast rounds come first, and stand in for their cards' reviews. Then come the other reviews,
// the most overdue first. The daily limit has no say in these.
pub fn plan_reviews(deck: Deck, progress: Progress, today: Date) -> List<Stage> {
  // All that's due is asked.
  claim every id, _ in deck.cards {
    if progress.is_due(id, today) { asks(result, id) }
  }

  claim every link in progress.confusions {
    if is_round_due(link, deck, progress, today) {
      asks(result, link.first.card)
        and asks(result, link.second.card)
        and any stage in result { stage is :comparing(pair) and is_pair_of(link, pair) }
    }
  }

  // Nothing else is.
  claim every stage in result {
    is_due(stage, deck, progress, today) and stage.can_wait(deck, progress)
  }

  var stages = List<Stage>(), in_rounds = Set<CardId>()
  for at, link in progress.confusions {
    invariant every id in in_rounds { asks(stages, id) }
    invariant every stage in stages {
      is_due(stage, deck, progress, today) and stage.can_wait(deck, progress)
    }

    invariant every done in progress.confusions[..at] {
      if is_round_due(done, deck, progress, today) {
        asks(stages, done.first.card)
          and asks(stages, done.second.card)
          and any stage in stages { stage is :comparing(pair) and is_pair_of(done, pair) }
      }
    }

    if link.needs_round(today)
        and not progress.has_card_aside(link)
        and deck.pair(link.first.card, link.second.card) is some(pair) {
      stages.append(contrast_round(pair, is_fresh: link.mixed_up_on == today))
      in_rounds.extend([pair.first.id, pair.second.id])
    }
  }

  var due = deck.cards.values()
    .filter(card => progress.is_due(card.id, today) and not in_rounds.has(card.id))
  due.sort_by(card => progress.due_day(card.id, today))
  prove every card in due { is_from(deck, card) and progress.is_due(card.id, today) }
  stages + due.map(card => Stage.asking(Question { card }))
}

// The new cards aren't split into groups yet, since they can change before their turn.
pub fn plan(deck: Deck, progress: Progress, today: Date, pace: Pace) -> List<Stage> {
  // The limit holds back no review or round, and each of today's new cards is asked.
  claim every stage in plan_reviews(deck, progress, today) { result.has(stage) }
  claim every card in pace.todays_new_cards(deck, progress, today) { asks(result, card.id) }

  // Nothing else is.
  claim every stage in result {
    is_due(stage, deck, progress, today)
      or any card in pace.todays_new_cards(deck, progress, today) {
        stage.unmet_card(progress) == card.id
      }
  }

  claim every stage in result { stage.can_wait(deck, progress) }
  claim if met_count(deck, progress, today) >= pace.daily_limit {
    every stage in result { stage.unmet_card(progress) is none }
  }

  claim result.is_empty() == is_all_done(deck, progress, today, pace)

  cards = pace.todays_new_cards(deck, progress, today)
  introductions: List<Stage> = if pace.teaches {
    cards.map(card => Stage.introducing(card))
  } else {
    []
  }

  plan_reviews(deck, progress, today)
    + introductions
    + cards.map(card => Stage.asking(Question { card }))
}
