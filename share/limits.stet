// The most changes that can be saved together.
pub const max_changes = 50
