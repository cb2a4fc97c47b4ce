import system { FakeDisk }
import ./deck { Card, CardId }
import ./fixtures { day }

test "a power cut during a save leaves the old progress or the new"
    with Fs, Disk, FileInfo, FileControl = FakeDisk.new() {
  var earlier = Progress()
  earlier.record_miss(Card("dog", "perro").id, day(0))
  var later = copy earlier
  later.record_mix_up(Card("dog", "perro").id, Card("cat", "gato").id, day(0))

  var store = Storage.open("data")
  store.save(earlier)
  Disk.power_loss_after = each(0..10)
  store.save(later) catch _ {}
  _ = take store
  Disk.restart(each(0..10))

  found = Storage.open("data").load()
  expect found == earlier or found == later
}

// Gets two cards right, mixes them up and gets one right again.
fn history_of(one: CardId, another: CardId) -> Progress {
  var progress = Progress()
  for card in [one, another] { _ = progress.record_success(card, day(0)) }
  progress.record_mix_up(one, another, day(1))
  _ = progress.record_success(another, day(2))
  progress
}

fn saved_and_loaded(progress: Progress) -> Progress {
  var store = Storage.open("data")
  store.save(progress)
  store.load()
}

test "history that was saved with another shape of apostrophe still belongs to its cards"
    with Fs, Disk, FileInfo, FileControl = FakeDisk.new() {
  saved = history_of(
    CardId { prompt: "five", answer: "пʼять" },
    CardId { prompt: "‘s ochtends", answer: "mornings" },
  )

  expect saved_and_loaded(saved)
    == history_of(Card("five", "пʼять").id, Card("‘s ochtends", "mornings").id)
}

test "two saved cards that differ only in an apostrophe keep the later review"
    with Fs, Disk, FileInfo, FileControl = FakeDisk.new() {
  (first_day, second_day) = each((0, 5), (5, 0))
  var saved = Progress(), expected = Progress()
  saved.record_miss(CardId { prompt: "five", answer: "пʼять" }, day(first_day))
  saved.record_miss(CardId { prompt: "five", answer: "п'ять" }, day(second_day))
  expected.record_miss(Card("five", "пʼять").id, day(5))
  expect saved_and_loaded(saved) == expected
}

test "any card's history loads as it was saved" (sides: [Text; 4])
    with Fs, Disk, FileInfo, FileControl = FakeDisk.new() {
  saved = history_of(Card(sides[0], sides[1]).id, Card(sides[2], sides[3]).id)
  expect saved_and_loaded(saved) == saved
}

const file = "data/progress.json"

test "an older file's cards with a review or a confusion are met, on no date"
    with Fs, Disk, FileInfo, FileControl = FakeDisk.new() {
  older_file = """
    \{"schedules":[[\{"prompt":"dog","answer":"perro"},\{"reviewed":"2027-01-06"}]],
    "confusions":[\{
      "first":\{"card":\{"prompt":"dog","answer":"perro"}},
      "second":\{"card":\{"prompt":"cat","answer":"gato"}},
      "mixed_up_on":"2027-01-06"}]}
    """
  var store = Storage.open("data")
  io.save(file, older_file)
  var progress = store.load()
  expect progress.is_new(Card("fish", "pez").id)
  for card in [Card("dog", "perro"), Card("cat", "gato")] {
    expect not progress.is_new(card.id)
    _ = progress.record_success(card.id, day(0))
  }

  expect progress.met_on.all((_, date) => date is none)
  store.save(progress)
  expect store.load() == progress
}

type Change = Int where 0 <= it <= 12

// `save_with_fault` fails one of the save's changes to the disk, which may be too late to stop it.
type Event = save | save_with_fault(Change) | replace | damage | restore_previous | remove

type Events = List<Event> where it.size <= 20

test "a save replaces only what this run read or wrote, and nothing else stops it" (
  events: Events,
  is_new_learner: Bool,
) with Fs, Disk, FileInfo, FileControl = FakeDisk.new() {
  var progress = Progress()
  if not is_new_learner { Storage.open("data").save(progress) }
  var store = Storage.open("data")
  _ = store.load()

  // `ours` is the file as this run last left it, and `previous` as it was before that.
  var ours = copy Fs.files.get(file), previous: List<u8>? = none
  for at, event in events {
    found = copy Fs.files.get(file)
    match event {
      :replace => io.save(file, json.encode(missed("elsewhere {at}", progress)))
      :damage => io.save(file, "\{")
      :restore_previous => if previous is some(contents) { io.save(file, contents) }
      :remove => io.remove(file)
      :save | :save_with_fault(_) => {
        progress = missed("here {at}", progress)
        if event is :save_with_fault(change) { Fs.failing_changes = [change] }
        is_saved = try_save(edit store, progress)
        Fs.failing_changes = []
        now = copy Fs.files.get(file)
        if found is not none and found != ours {
          expect not is_saved and now == found
        } else {
          expect is_saved or event is :save_with_fault(_)
          expect now == json.encode(progress).into_bytes() or (not is_saved and now == found)

          // After a failed save, either version may be this run's.
          (ours, previous) = (now, if is_saved { found } else { none })
        }
      }
    }
  }
}

fn missed(prompt: Str, take progress: Progress) -> Progress {
  progress.record_miss(Card(prompt, "answer").id, day(0))
  progress
}

fn try_save(edit store: Storage, progress: Progress) -> Bool {
  store.save(progress) catch _ { return false }
  true
}
