// What's proved about the references that are saved. references.stet shows that two which differ
// here also read differently.
part of state

// `State.rules` proves that every change meets the second condition. A start tests the first, and
// this shows that it then stays true.
pub proof fn new_references_are_unused(before: State, after: State, id: Text, other: Text) {
  require before.references_are_counted() and counts_each_new_reference(before, after)
  claim after.references_are_counted()
  claim if before.quote_at(id) is none and after.quote_at(id) is some(new) {
    new.reference is not none and (other == id or after.quote_at(other)?.reference != new.reference)
  }
}

spec fn counts_each_new_reference(before: State, after: State) -> Bool {
  opaque

  every id: Text {
    if after.quote_at(id) is some(now) {
      if before.quote_at(id) is some(was) {
        now.reference == was.reference
          and (if now.reference is some(given) {
            before.last_number(given.series) <= after.last_number(given.series)
          })
      } else {
        now.reference is some(given)
          and before.last_number(given.series) < given.number <= after.last_number(given.series)
          and after.quotes.differs_only_at(before.quotes, id)
      }
    }
  }
}

spec fn State.references_are_counted(self) -> Bool {
  every id: Text {
    if @quote_at(id)?.reference is some(given) { given.number <= @last_number(given.series) }
  }
}

fn State.all_references_counted(self) -> Bool {
  claim result == @references_are_counted()

  @quotes.all().keys().all(id => {
    row = @quotes.get(id) else return true
    given = contents(row).reference else return true
    given.number <= @last_number(given.series)
  })
}
