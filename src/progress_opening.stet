// Opens saved progress, which may be from an earlier version of the trainer.
part of progress

pub fn Progress.from_saved(saved: [u8]) -> Progress {
  var progress = json.decode_saved<Progress>(saved).with_updated_ids()
  progress.meet_tangled_cards()
  progress
}

// Files each card's history under the id that it has now. If two cards have become one, it keeps
// the later review and meeting.
fn Progress.with_updated_ids(self) -> Progress {
  var schedules = Map<CardId, Schedule>()
  for card, schedule in @schedules {
    edit kept = schedules.get_or_insert(card.updated(), schedule)
    if schedule.reviewed > kept.reviewed { kept = schedule }
  }

  confusions = @confusions.map(link => Confusion {
    ..link,
    first: Side { ..link.first, card: link.first.card.updated() },
    second: Side { ..link.second, card: link.second.card.updated() },
  })

  var met_on = Map<CardId, Date?>()
  for card, date in @met_on {
    edit kept = met_on.get_or_insert(card.updated(), date)
    if date is some(one) and kept is some(another) and one > another { kept = date }
  }

  aside = Set.of(@aside.map(card => card.updated()))
  Progress { schedules, confusions, used_days: @used_days.with_updated_ids(), met_on, aside }
}

// In an older file, a confusion may be all that shows that a card has been met.
fn Progress.meet_tangled_cards(edit self) {
  claim every link in @confusions {
    not @is_new(link.first.card) and not @is_new(link.second.card)
  }

  for link in @confusions {
    if @is_new(link.first.card) { @met_on[link.first.card] = none }
    if @is_new(link.second.card) { @met_on[link.second.card] = none }
  }
}
