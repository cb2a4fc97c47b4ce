// A learner's reply, in each of the three forms in which it's compared.
import ./spelling

// `typed` is the text before any tidying. `key` has its case, spacing and apostrophes evened out,
// as a card's id has. `bare` is that key without the marks that don't count, as a `bare_answer` is.
pub type Reply { pub readonly typed: Text, pub readonly key: Text, pub readonly bare: Text }
  claim @key == spelling.key(@typed) and @bare == spelling.without_marks(@key)

pub fn Reply.new(typed: Str) -> Reply {
  claim result.typed == typed

  key = spelling.key(typed)
  bare = spelling.without_marks(key)
  Reply { typed, key, bare }
}
