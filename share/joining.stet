// Whether people can create their own accounts. They can't, since anyone with a second account
// could sign for their own work. Only an admin lets people in, and src/main.stet's claims hold to
// that.
pub const anyone_may_join = false
