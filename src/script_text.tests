// Writes the text of scripts, for tests.

// Tests write a short script on one line, with "; " for each line break.
pub fn with_line_breaks(lines: Str) -> Text { lines.replace("; ", "\n") }
