// Copies of the program take turns to write a file, whether it's a deck, a list or an unsaved copy.

// How long a write waits for its turn. It's short, because the screen or the exit waits too.
pub const max_wait = 100ms
