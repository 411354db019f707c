part of histories

pub proof fn stays_sound(history: History, change: Change) {
  require history.is_sound(), history.allows(change)
  claim history.after(change).is_sound()
}

pub proof fn stays_following(history: History, change: Change, version: Version) {
  require version.follows(history.log)
  claim version.follows(history.after(change).log)
}

pub proof fn stays_backed(history: History, change: Change, message: Message) {
  require history.allows(change), history.backs(message)
  claim history.after(change).backs(message)
}
