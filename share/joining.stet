// Whether people can create their own accounts. If not, staff have to invite each of them.
pub const anyone_may_join = true

// The code of a refusal that another name would get past.
pub const name_taken = "name_taken"
