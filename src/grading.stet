// Decides what a reply was: right, a typo, another card's answer or just wrong.
import ./deck { Card, CardId, Deck }
import ./mending
import ./reply { Reply }
import ./spelling

pub type Verdict =
  | right
  | typo        // close to a right answer, and on no other card
  | look_alike  // close to a right answer, but also another card's, so only the learner can tell
  | mix_up      // another card's answer, and no typo
  | wrong

// What a typo or a look-alike is close to.
pub type Likeness =
  | only_marks_differ(Card)  // this accepted card's answer, which it matches without the marks
  | near_own_answer
  | near_other_answer  // only that of another card with the same prompt

// One slip in a shorter answer leaves too little to show that the learner knew it.
const shortest_with_typo = 3

pub fn judge(deck: Deck, asked: CardId, reply: Reply) -> Verdict {
  // A reply is right exactly when it's the answer on a card with this prompt. Its marks have to
  // match only if it's exactly some card's answer.
  claim (result is :right) == any _, card in deck.cards {
    card.id.prompt == asked.prompt
      and card.bare_answer == reply.bare
      and (card.id.answer == reply.key
        or every _, other in deck.cards { other.id.answer != reply.key })
  }

  // It's a mix-up exactly when it's on another card, and can't be a right answer or a typo of one,
  // with or without the marks, or as it was typed.
  claim (result is :mix_up)
    == ((any _, card in deck.cards { card.bare_answer == reply.bare })
      and every _, card in deck.cards {
        if card.id.prompt == asked.prompt {
          card.bare_answer != reply.bare
            and not spelling.could_be_typo(reply.bare, card.bare_answer)
            and not spelling.could_be_typo(reply.key, card.id.answer)
            and not is_slip_in_right_reply(deck, card, reply)
        }
      })

  // The learner is asked exactly when it's both another card's answer and a possible typo.
  claim (result is :look_alike)
    == (result is not :right
      and (any _, card in deck.cards { card.bare_answer == reply.bare })
      and any _, card in deck.cards {
        card.id.prompt == asked.prompt
          and (spelling.could_be_typo(reply.bare, card.bare_answer)
            or spelling.could_be_typo(reply.key, card.id.answer)
            or is_slip_in_right_reply(deck, card, reply))
      })

  // It's forgiven unasked exactly when it's on no card, and is a typo of an accepted answer of
  // three or more characters, and isn't blank. Whatever is left is wrong.
  claim (result is :typo)
    == (not reply.key.is_empty()
      and (every _, card in deck.cards { card.bare_answer != reply.bare })
      and any _, card in deck.cards {
        card.id.prompt == asked.prompt
          and card.bare_answer.char_count() >= 3
          and spelling.could_be_typo(reply.bare, card.bare_answer)
      })

  // Another card's answer never goes unnoticed.
  claim if result is :typo | :wrong {
    every _, card in deck.cards { card.bare_answer != reply.bare }
  }

  // A reply that has an accepted answer's marks is no less right for them.
  claim if any _, card in deck.cards {
    card.id.prompt == asked.prompt and card.id.answer == reply.key
  } {
    result is :right
  }

  // Another card's exact answer is never right, unless it's exactly an accepted answer too.
  claim if result is :right and (any _, card in deck.cards { card.id.answer == reply.key }) {
    any _, card in deck.cards {
      card.id.prompt == asked.prompt and card.id.answer == reply.key
    }
  }

  // A blank reply is always a miss.
  claim if reply.key.is_empty() { result is :wrong }

  if is_accepted(deck, asked, reply) { return :right }

  if deck.cards.any((_, card) => card.bare_answer == reply.bare) {
    is_close = deck.cards.any(
      (_, card) => card.id.prompt == asked.prompt and could_have_meant(deck, card, reply)
    )
    return if is_close { :look_alike } else { :mix_up }
  }

  is_typo = deck.cards.any(
    (_, card) => card.id.prompt == asked.prompt
      and spelling.could_be_typo(reply.bare, card.bare_answer)
      and card.bare_answer.char_count() >= shortest_with_typo
  )

  // A blank would pass for a typo of an answer that's nothing but accents.
  if is_typo and not reply.key.is_empty() { :typo } else { :wrong }
}

// For a reply that was judged a typo or a look-alike.
pub fn likeness(deck: Deck, asked: Card, reply: Reply) -> Likeness {
  if deck.card_accepting(asked, reply.bare) is some(card) { return :only_marks_differ(card) }
  if could_have_meant(deck, asked, reply) { :near_own_answer } else { :near_other_answer }
}

// A reply's marks count only when they make it exactly some card's answer.
fn is_accepted(deck: Deck, asked: CardId, reply: Reply) -> Bool {
  if deck.cards.any((id, _) => id.answer == reply.key) {
    return deck.cards.any((id, _) => id.prompt == asked.prompt and id.answer == reply.key)
  }

  deck.cards.any((id, card) => id.prompt == asked.prompt and card.bare_answer == reply.bare)
}

// Whether the reply is too close to this card's answer to make a link unasked. Tidying can turn one
// slip into two, as in `3,` for `3,5`, so it's tried with its marks and as it was typed too.
fn could_have_meant(deck: Deck, card: Card, reply: Reply) -> Bool {
  spelling.could_be_typo(reply.bare, card.bare_answer)
    or spelling.could_be_typo(reply.key, card.id.answer)
    or is_slip_in_right_reply(deck, card, reply)
}

fn is_slip_in_right_reply(deck: Deck, card: Card, reply: Reply) -> Bool {
  mending.mended_replies(reply, card.bare_answer).any(meant => is_accepted(deck, card.id, meant))
}
