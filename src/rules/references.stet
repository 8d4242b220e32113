// How quotes are numbered. src/references.stet shows that two references which differ here also
// read differently.
part of state

fn reference_rules(before: State, after: State, edit tx: saved_state.Tx) {
  same_reference = all_quote_changes(before, after, it => it.keeps_its_reference())
  kept_same_reference = tx.keeps_rule("a quote's reference never changes", same_reference)
  proved require kept_same_reference

  next_number = all_quote_changes(before, after, it => takes_next_number(before, after, it))
  kept_next_number = tx.keeps_rule("a new quote gets its salesperson's next number", next_number)
  proved require kept_next_number

  by_one = after.counters.all_changes(before.counters, (series, was, now) => {
    now?.owner == tx.user_id
      and (was is none or was?.owner == tx.user_id)
      and after.last_number(series) - before.last_number(series) == 1
      and after.quotes.size() - before.quotes.size() == 1
  })

  kept_by_one = tx.keeps_rule("a number is only used up by its owner's new quote", by_one)
  proved require kept_by_one
}

fn Change.keeps_its_reference(self) -> Bool {
  was = @was else return true
  @now.reference == was.reference
}

fn takes_next_number(before: State, after: State, change: Change) -> Bool {
  if change.was is not none { return true }
  Reference { series, number } = change.now.reference else return false
  number - before.last_number(series) == 1
    and number == after.last_number(series)
    and after.counters.get(series)?.owner == change.owner_id
}

pub fn State.last_number(self, series: Series) -> Int {
  if @counters.get(series) is some(row) { contents(row).last } else { 0 }
}

// ## No reference is given twice

// `State.rules` has every change prove the second condition. A start tests the first, and this
// shows that it then stays true.
pub proof fn new_references_are_unused(before: State, after: State, id: Text, other: Text) {
  require before.references_are_counted() and counts_each_new_reference(before, after)
  claim after.references_are_counted()
  claim if before.quote_at(id) is none and after.quote_at(id) is some(new) {
    new.reference is not none and (other == id or after.quote_at(other)?.reference != new.reference)
  }
}

spec fn counts_each_new_reference(before: State, after: State) -> Bool {
  opaque

  every id: Text {
    if after.quote_at(id) is some(now) {
      if before.quote_at(id) is some(was) {
        now.reference == was.reference
          and (if now.reference is some(given) {
            before.last_number(given.series) <= after.last_number(given.series)
          })
      } else {
        now.reference is some(given)
          and before.last_number(given.series) < given.number <= after.last_number(given.series)
          and after.quotes.differs_only_at(before.quotes, id)
      }
    }
  }
}

spec fn State.references_are_counted(self) -> Bool {
  every id: Text {
    if @quote_at(id)?.reference is some(given) { given.number <= @last_number(given.series) }
  }
}

fn State.all_references_counted(self) -> Bool {
  claim result == @references_are_counted()

  @quotes.all().keys().all(id => {
    row = @quotes.get(id) else return true
    given = contents(row).reference else return true
    given.number <= @last_number(given.series)
  })
}
