// Lets a test compare words, whatever spaces line them up.

pub fn squeezed(row: Str) -> Text { row.words().list().join(" ") }

pub fn without_spaces(row: Str) -> Text { row.words().list().join("") }
