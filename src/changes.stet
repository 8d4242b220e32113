// What every change to a quote goes through.
import calls
import time { Date }
import server/backend { Tx }
import server/private_rows { Private }
import ./access { Opened }
import ./quote { Entry, Event, Note, Quote }
import ./state { State }

// Saves the quote, and says in its history what happened to it.
pub fn save(
  edit db: State,
  edit tx: Tx,
  opened: Opened,
  event: Event,
  note: Note = "",
  last_day: Date? = none,
) {
  entry = Entry { author_id: tx.user_id, at: tx.now, event, note, last_day }
  db.quotes.put(opened.id, Private(opened.owner_id, Quote { ..opened.quote, changed_at: tx.now }))
  key = (opened.id, tx.new_id())
  db.history.insert(key, Private(opened.owner_id, entry))

  // This gives promises.stet the key under which a sending is recorded.
  prove db.entry_at(key) is some(saved) and saved.event == event and saved.last_day == last_day
}

pub fn check_not_closed(opened: Opened) {
  if opened.quote.is_closed() {
    fail calls.invalid(
      "This quote has been closed as {opened.quote.stage.name}, so it can't change until it's reopened."
    )
  }
}
