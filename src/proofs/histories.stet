part of histories

pub proof fn stays_over(history: History, change: Change, id: RevisionId) {
  require history.allows(change), history.is_over(id)
  claim history.after(change).is_over(id)
}

pub proof fn stays_sound(history: History, change: Change) {
  require history.is_sound(), history.allows(change)
  claim history.after(change).is_sound()

  next = history.after(change)
  prove every id: RevisionId {
    if history.is_over(id) { next.is_over(id) }
  } by {
    stays_over(history, change, id)
  }

  prove next.takes_turns() by { cases change }
  prove next.has_no_repeats()
}

pub proof fn stays_following(history: History, change: Change, version: Version) {
  require version.follows(history.log)
  claim version.follows(history.after(change).log)

  if change is :commit(revision) { versions.still_follows(version, history.log, revision) }
}

pub proof fn stays_backed(history: History, change: Change, message: Message) {
  require history.allows(change), history.backs(message)
  claim history.after(change).backs(message)

  if message is :to_plant(_, version) { stays_following(history, change, version) }
  if message is :to_server(_, :abandon(id)) { stays_over(history, change, id) }
}
