// The names that people give to seasons, teams, players, fields and accounts.
import unicode

// A name that may be given today. A stored one is plain Text, since it may be from before the rule.
pub type Name = Text
  where it.char_count() <= 100
      and not unicode.trim(as_seen(it)).is_empty()
      and not it.chars.any(c => c is '\u{0}'..='\u{1f}' | '\u{7f}'..='\u{9f}'),
    "must have 1 to 100 characters, and can't be blank or have a control character"

// Two names with the same key would be mistaken for each other. Seasons and fields are compared by
// their stored `name_key`, so a change to this needs a migration for those. Teams need none, as
// `teams.check_name_is_free` explains.
pub fn key(name: Str) -> Text { unicode.words(unicode.name_key(as_seen(name))).join(" ") }

fn as_seen(name: Str) -> Text {
  var seen = ""
  for c in name.chars {
    if not unicode.is_default_ignorable(c) { seen.push_char(c) }
  }

  seen
}

expect key("Red Lions") == key(" red  LIONS")
expect key("Red Lions") != key("Red Lions B")
