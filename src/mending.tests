// That every slip is found is tested in slipping.tests. These show how few places are tried.
fn places_tried(typed: Str, answer: Str) -> List<Int> {
  chars = typed.char_list()
  suspect_places(chars, suspect_stretch(letter_count(chars), Reply(typed).bare, answer))
}

test "a slip is only looked for where the reply stops matching the answer" {
  expect places_tried("preguxtar", "preguntar") == [4, 5]
  expect places_tried("pxeguxtar", "preguntar").is_empty()
}

test "a reply that repeats itself has no more places to try for being longer" {
  counts = [20, 2000].map(times => places_tried("ab".repeat(times), "ab".repeat(times + 1)).size)
  expect counts[0] == counts[1]
}
