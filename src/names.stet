// What a request may call a survey, an account or a pass. Stored names are read as plain text,
// since some are older than this rule.

const blank = ascii_set(" \t\r\n")

type Short = Text where 1 <= it.char_count() <= 100
pub type Name = Short where it.trim_chars(blank) == it, "can't begin or end with white space"
