// The names that people give to seasons, teams, players, fields and accounts.
import unicode

pub type Name = Text
  where it.char_count() <= 100 and not unicode.trim(it).is_empty(),
    "must have 1 to 100 characters, and can't be blank"

// Two names with the same key would be mistaken for each other, so a unique index is on this.
pub fn key(name: Str) -> Text { unicode.words(unicode.name_key(name)).join(" ") }

expect key("Red Lions") == key(" red  LIONS")
expect key("Red Lions") != key("Red Lions B")
