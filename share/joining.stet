// Whether people can create their own accounts. Here the secretary invites each of them, since the
// news is for the cooperative's members alone.
pub const anyone_may_join = false
