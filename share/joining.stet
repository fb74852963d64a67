// Whether people can create their own accounts. If not, an admin has to invite each of them.
// NOTES.md's rule 10 says that they can't, and the claim on `account.join` depends on it.
pub const anyone_may_join = false
