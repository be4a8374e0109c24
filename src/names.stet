// The names that people give to seasons, teams, players, fields and accounts.
import unicode

pub type Name = Text
  where it.char_count() <= 100 and not unicode.trim(it).is_empty(),
    "must have 1 to 100 characters, and can't be blank"

// Two names with the same key would be mistaken for each other, so a unique index is on this. A
// change to it needs a migration for the keys of seasons and fields.
pub fn key(name: Str) -> Text { unicode.words(unicode.name_key(as_seen(name))).join(" ") }

fn as_seen(name: Str) -> Text {
  var seen = ""
  for c in name.chars {
    if not unicode.is_default_ignorable(c) { seen.push_char(c) }
  }

  seen
}

expect key("Red Lions") == key(" red  LIONS")
expect key("Red Lions") != key("Red Lions B")
