// Decides what a reply was: right, a typo, another card's answer or just wrong.
import ./deck { CardId, Deck }
import ./spelling

pub type Verdict =
  | right
  | typo        // close to a right answer, and on no other card
  | look_alike  // close to a right answer, but also another card's, so only the learner can tell
  | mix_up      // another card's answer, and no typo
  | wrong

// One slip in a shorter answer leaves too little to show that the learner knew it.
const shortest_with_typo = 3

// `reply` is a spelling key. The marks that don't count are dropped from it and the answers.
pub fn judge(deck: Deck, asked: CardId, reply: Str) -> Verdict {
  spec typed = spelling.without_marks(reply)

  // A reply is right exactly when it's the answer on a card with this prompt.
  claim (result is :right)
    == any id, _ in deck.cards { id.prompt == asked.prompt and id.bare_answer() == typed }

  // It's a mix-up exactly when it's on another card, and can't be a right answer or a typo of one.
  claim (result is :mix_up)
    == ((any id, _ in deck.cards { id.bare_answer() == typed }) and every id, _ in deck.cards {
      if id.prompt == asked.prompt {
        id.bare_answer() != typed and not spelling.could_be_typo(typed, id.bare_answer())
      }
    })

  // The learner is asked exactly when it's both another card's answer and a possible typo.
  claim (result is :look_alike)
    == (result is not :right
      and (any id, _ in deck.cards { id.bare_answer() == typed })
      and any id, _ in deck.cards {
        id.prompt == asked.prompt and spelling.could_be_typo(typed, id.bare_answer())
      })

  // It's forgiven unasked exactly when it's on no card, and is a typo of an accepted answer of
  // three or more characters, and isn't blank. Whatever is left is wrong.
  claim (result is :typo)
    == (not reply.is_empty()
      and (every id, _ in deck.cards { id.bare_answer() != typed })
      and any id, _ in deck.cards {
        id.prompt == asked.prompt
          and id.bare_answer().char_count() >= 3
          and spelling.could_be_typo(typed, id.bare_answer())
      })

  // Another card's answer never goes unnoticed.
  claim if result is :typo | :wrong {
    every id, _ in deck.cards { id.bare_answer() != typed }
  }

  claim if reply.is_empty() { result is :wrong }

  // Otherwise a blank would pass for a typo of an answer that's nothing but accents.
  if reply.is_empty() { return :wrong }

  bare = spelling.without_marks(reply)
  if deck.cards.any((id, _) => id.prompt == asked.prompt and id.bare_answer() == bare) {
    return :right
  }

  if deck.cards.any((id, _) => id.bare_answer() == bare) {
    is_close = deck.cards.any((id, _) => is_close_to(id, asked, bare))
    return if is_close { :look_alike } else { :mix_up }
  }

  is_typo = deck.cards.any(
    (id, _) => is_close_to(id, asked, bare) and id.bare_answer().char_count() >= shortest_with_typo
  )
  if is_typo { :typo } else { :wrong }
}

// Whether `bare` could be a typo of this card's answer, and that answer would have been accepted.
fn is_close_to(card: CardId, asked: CardId, bare: Str) -> Bool {
  card.prompt == asked.prompt and spelling.could_be_typo(bare, card.bare_answer())
}
