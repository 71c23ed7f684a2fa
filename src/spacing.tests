// Lets a test compare output without caring how it's lined up.

// Leaves one space between the words of a table's row.
pub fn words(line: Str) -> Text { line.words().list().join(" ") }

// Leaves no spaces at all, which suits JSON.
pub fn compact(text: Str) -> Text { text.words().list().join("") }
