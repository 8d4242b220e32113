// One change to one quote, which is what most of the rules look at.
part of state

data Change {
  owner_id: Text,
  was: Quote?,  // This is none for a new quote.
  now: Quote,
  was_closed_after_sending: Bool = false,
}

fn all_quote_changes(before: State, after: State, is_allowed: fn(Change) -> Bool) -> Bool {
  after.quotes.all_changes(before.quotes, (id, _, now) => {
    row = now else return true
    is_allowed(before.change_to(id, row))
  })
}

fn State.change_to(self, id: Str, now: Private<Quote>) -> Change {
  was = @quotes.get(id).map(it => contents(it))
  was_closed_after_sending = was is some(saved)
    and (saved.stage is :lost or (saved.stage is :won and saved.won_earlier is not none))
    and @finds_event_owned_by(now.owner, id, :sent(saved.revision))
  Change { owner_id: now.owner, was, now: contents(now), was_closed_after_sending }
}

// Whether the latest revision had been sent.
fn Change.was_sent(self) -> Bool {
  was = @was else return false
  was.stage is :sent or (was.stage is :won and was.won_earlier is none) or @was_closed_after_sending
}

fn State.finds_event_owned_by(self, owner_id: Text, id: Text, event: Event) -> Bool {
  claim result == @has_event_owned_by(owner_id, id, event)

  @history.keys_in(:under(id)).any(key => {
    @history.get(key) is some(row) and row.owner == owner_id and contents(row).event == event
  })
}

// Only the rules can call this, and they show nothing to anyone.
fn contents<T: Copy>(row: Private<T>) -> T {
  row.read(private_rows.read_as(row.owner)) else panic("a row's owner can read it")
}
