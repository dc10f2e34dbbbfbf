// Anyone with an account can tie up signals, so a supervisor has to invite each person.
pub const anyone_may_join = false
