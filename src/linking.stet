// Chooses the card to link, when a reply is the answer of more than one.
import ./deck { Card, Deck, Pair }
import ./progress { Progress }
import ./reply { Reply }
import ./stage { Question, is_from }

// Picks one of the cards that have the reply as their answer, so that a common answer doesn't link
// them all. It prefers the round's other card, then one that's already linked to the card that was
// asked, and then one that the learner has answered.
pub fn likeliest_source(deck: Deck, progress: Progress, question: Question, reply: Reply) -> Card {
  proved require question.fits(deck)
  proved require any _, card in deck.cards { card.bare_answer == reply.bare }
  claim is_source(deck, result, reply) and is_from(deck, result)
  claim if question.round is some(pair) and has_source(deck, pair, reply) { pair.has(result.id) }

  alike = deck.cards.values().filter(card => card.bare_answer == reply.bare)
  exact = alike.filter(card => card.id.answer == reply.key)
  candidates = if exact.is_empty() { alike } else { exact }
  if question.round is some(pair) {
    if candidates.has(pair.first) { return pair.first }
    if candidates.has(pair.second) { return pair.second }
  }

  asked = question.card.id
  candidates.min_by(
    card => (not progress.are_linked(asked, card.id), not progress.schedules.has(card.id))
  ) else panic("the verdict says that a card has this answer")
}

// Whether the reply is this card's answer: exactly, or else without the marks if it's exactly no
// card's.
pub spec fn is_source(deck: Deck, card: Card, reply: Reply) -> Bool {
  card.bare_answer == reply.bare
    and (card.id.answer == reply.key
      or every _, other in deck.cards { other.id.answer != reply.key })
}

pub spec fn has_source(deck: Deck, pair: Pair, reply: Reply) -> Bool {
  is_source(deck, pair.first, reply) or is_source(deck, pair.second, reply)
}
