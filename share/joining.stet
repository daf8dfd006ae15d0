// Whether people can create their own accounts. If not, a chief cataloger invites each of them.
pub const anyone_may_join = false
