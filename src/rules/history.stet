// What goes in a quote's history.
part of state

fn history_rules(before: State, after: State, edit tx: saved_state.Tx, today: Date) {
  recorded = after.quotes.all_changes(
    before.quotes,
    (id, _, _) => after.history.count_under(id) == before.history.count_under(id) + 1,
  )
  kept_recorded = tx.keeps_rule("every change to a quote is in its history once", recorded)
  proved require kept_recorded

  truthful = after.history.all_changes(
    before.history,
    (_, was, now) => was is none
      and now is some(entry)
      and contents(entry).author_id == tx.user_id
      and contents(entry).at == tx.now,
  )
  kept_truthful = tx.keeps_rule("the history is never rewritten or forged", truthful)
  proved require kept_truthful

  own_entries = after.history.all_changes(
    before.history,
    (key, _, now) => now is none or now?.owner == after.quotes.get(key.0)?.owner,
  )
  kept_own_entries = tx.keeps_rule("an entry belongs to its quote's salesperson", own_entries)
  proved require kept_own_entries

  told = after.history.all_changes(before.history, (key, _, now) => {
    entry = now else return true
    row = after.quotes.get(key.0) else return false
    before.change_to(key.0, row).is_told_by(contents(entry))
  })

  kept_told = tx.keeps_rule("an entry tells the change that was made", told)
  proved require kept_told

  allowed_days = after.history.all_changes(before.history, (key, _, now) => {
    entry = now else return true
    was = before.quotes.get(key.0).map(it => contents(it))
    has_allowed_day(contents(entry), was?.valid_until, today)
  })

  kept_allowed_days = tx.keeps_rule("a day that's signed or sent is in range", allowed_days)
  proved require kept_allowed_days
}

// The entry has to account for the whole change, so a quote is just what its history adds up to.
fn Change.is_told_by(self, entry: Entry) -> Bool {
  is_answer = entry.event is :granted(_) | :declined
  if is_answer == (entry.author_id == @owner_id) { return false }
  if @was is some(was) {
    return can_happen(entry.event, was, @now.won_earlier)
      and @now == replayed(entry, was, @was_sent(), @now.won_earlier)
  }

  entry.event is :revised(first)
    and @now == Quote {
      reference: @now.reference,
      offer: first.offer,
      revision: first.number,
      changed_at: entry.at,
    }
}

fn can_happen(event: Event, was: Quote, won_earlier: Revision?) -> Bool {
  match event {
    :revised(revision) => revision.number > was.revision
    :asked(_) | :granted(_) | :lost => was.stage is :draft | :sent
    :declined => was.request is not none
    :sent(number) => not was.is_closed() and number == was.revision
    :won(number) => not was.is_closed() and number == (won_earlier?.number else was.revision)
    :reopened => was.stage is :won | :lost
  }
}

// The mutations mustn't call this, since it's what they're checked against.
fn replayed(entry: Entry, was: Quote, was_sent: Bool, won_earlier: Revision?) -> Quote {
  Entry { author_id, at, event, note, last_day } = entry
  next = Quote { ..was, changed_at: at }
  match event {
    :revised(it) => Quote {
      ..next,
      offer: it.offer,
      revision: it.number,
      stage: :draft,
      valid_until: none,
    }
    :asked(limits) => Quote { ..next, request: Request { limits, note, at } }
    :granted(limits) => Quote {
      ..next,
      grant: Grant { limits, manager_id: author_id, at, last_day },
      request: none,
    }
    :declined => Quote { ..next, request: none }
    :sent(_) => Quote { ..next, stage: :sent, valid_until: last_day }
    :won(_) => Quote { ..next, stage: :won, won_earlier, request: none }
    :lost => Quote { ..next, stage: :lost, request: none }
    :reopened => Quote {
      ..next,
      stage: if was_sent { :sent } else { :draft },
      won_earlier: none,
      reopenings: was.reopenings + 1,
    }
  }
}

// `was_until` is the deadline that the quote's latest revision had before this entry.
fn has_allowed_day(entry: Entry, was_until: Date?, today: Date) -> Bool {
  match entry.event {
    :granted(_) => not has_passed(entry.last_day, today)
    :sent(_) => entry.last_day is some(day)
      and 0 <= days_from(today, day) <= longest_stand
      and (was_until is none or has_passed(was_until, day))
    else => entry.last_day is none
  }
}

// ## A history is never ahead of its quote, which is one of `State.invariants`

pub spec fn State.history_fits_quotes(self) -> Bool {
  every key: (Text, Text) {
    if @entry_at(key) is some(entry) {
      @quote_at(key.0) is some(saved) and fits_quote(entry.event, saved)
    }
  }
}

fn State.all_entries_fit(self) -> Bool {
  claim result == @history_fits_quotes()

  @history.all().keys().all(key => {
    entry = @history.get(key) else return true
    @quotes.get(key.0) is some(row) and fits_quote(contents(entry).event, contents(row))
  })
}

// An entry names no revision that's yet to come, and agrees with the quote about the latest.
fn fits_quote(event: Event, saved: Quote) -> Bool {
  match event {
    :revised(it) =>
      it.number < saved.revision or (it.number == saved.revision and it.offer == saved.offer)
    :sent(number) => number <= saved.revision
    else => true
  }
}

pub proof fn a_new_desks_history_fits() { claim State {}.history_fits_quotes() }

// The proof of `State.invariants` doesn't find this by itself for `outcomes.send`.
pub proof fn a_sending_fits(before: State, after: State, id: Text) {
  require before.history_fits_quotes() and after.quotes.differs_only_at(before.quotes, id)
  require before.quote_at(id) is some(was)
    and after.quote_at(id) is some(now)
    and now.revision == was.revision
    and now.offer == was.offer
  require every key: (Text, Text) {
    identical(after.history.row(key), before.history.row(key))
      or (key.0 == id
        and after.entry_at(key)?.event is some(:sent(number))
        and after.quote_at(id)?.revision == number)
  }

  claim after.history_fits_quotes()
}

// Nor for `drafting.restore`.
pub proof fn a_revision_fits(before: State, after: State, id: Text) {
  require before.history_fits_quotes() and after.quotes.differs_only_at(before.quotes, id)
  require before.quote_at(id) is some(was)
    and after.quote_at(id) is some(now)
    and now.revision > was.revision
  require every key: (Text, Text) {
    identical(after.history.row(key), before.history.row(key))
      or (key.0 == id
        and after.entry_at(key)?.event is some(:revised(it))
        and after.quote_at(id)?.revision == it.number
        and after.quote_at(id)?.offer == it.offer)
  }

  claim after.history_fits_quotes()
}
