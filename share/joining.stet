// Every account can read the shop's quotes, so an owner has to invite each person.
pub const anyone_may_join = false
