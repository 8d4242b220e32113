// Whether people can create their own accounts. The price list isn't for strangers, so a manager
// has to invite each person.
pub const anyone_may_join = false
