// What one task sets to tell another that something has happened. Each use has a port of its own,
// which is named for that event.

pub data Flag { has_happened: Bool = false }

pub fn Flag.set(edit self) { @has_happened = true }
pub fn Flag.is_set(self) -> Bool { @has_happened }
