// Picks apart the program's output, for tests.

// Returns each stretch of the text that follows `start`, up to the next `end`.
pub fn between(text: Str, start: Str, end: Str) -> List<Text> {
  text.split_text(start).list()[1..].map(rest => rest.cut_text(end).0)
}
