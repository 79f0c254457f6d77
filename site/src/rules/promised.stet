// The figures that README.md promises, for claims to use. The code has constants of its own, and
// must never use these. If the two shared one, a slip in it would leave every claim true.

pub const seats = 10

// In meters, from one cabin to the next and all the way round the rope.
pub const spacing = 60
pub const rope_length = 2880

// In seconds.
pub const wheelchair_pause = 30
