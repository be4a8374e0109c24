import json
import keys
import sql
import server/scenarios { Reply }
import ./samples { a_to_d }
import ./scenes {
  Person, add_person, add_season, change_types, enter_team, merge, names_in, open_season, outcome,
  secretary, with_server,
}

with scenarios
with Keys, keys.KeyChecks = scenes.fake_keys()

// An undrawn season of two teams, the first of which has a player. Returns that one's captain.
fn set_up() -> Person {
  captain = open_season(["Lions", "Red Sox"])[0]
  expect scenes.register(captain.client, 1, "Kim", 9).status() == 201
  captain
}

fn named(name: Str) -> Text { json.object().put("name", name).finish() }

// Sends the name to each route that takes one.
fn give_everywhere(name: Str, captain: Person) -> List<Reply> {
  [
    secretary().post("/seasons", named(name)),
    secretary().post("/fields", named(name)),
    secretary().post("/accounts", json.object().put("name", name).put("role", "referee").finish()),
    enter_team(1, name, captain),
    scenes.register(captain.client, 1, name, 4),
    secretary().patch("/players/1", named(name)),
    captain.client.patch("/players/1", named(name)),
    captain.client.patch("/players/99", named(name)),
    merge(2, 1, name),
  ]
}

fn expect_refused_everywhere(name: Str, captain: Person) {
  replies = give_everywhere(name, captain)
  for reply in replies {
    expect reply.status() == 400 and reply.text_at("field") == "name"
    expect reply.body == replies[0].body
  }
}

test "a name can't look blank, or have a control character" {
  with_server(() => {
    ann = set_up()
    for name in [" ", "\u{200b}", " \u{feff} ", "A\nB", "A\tB", "A\u{1b}", "A\u{0}"] {
      expect_refused_everywhere(name, ann)
    }
  })
}

test "a character that can't be seen is kept, but doesn't make a name differ" {
  with_server(() => {
    ann = set_up()
    expect enter_team(1, "Owls\u{200d}", ann).status() == 201
    expect secretary().get("/seasons/1/teams").text_at("2.name") == "Owls\u{200d}"
    for name in ["Lions\u{200b}", "Li\u{ad}ons", "Red \u{200b} Sox", "Owls"] {
      expect enter_team(1, name, ann).text_at("code") == "name_taken"
    }

    expect merge(2, 1, name: "O\u{2060}wls").text_at("code") == "name_taken"
  })
}

test "a name has up to 100 characters, however many bytes they take, and unseen ones count" {
  with_server(() => {
    captain = open_season(a_to_d)[0]
    expect enter_team(1, "\u{e9}".repeat(100), captain).status() == 201
    for name in ["x".repeat(101), "x".repeat(100) + "\u{200b}"] {
      expect enter_team(1, name, captain).status() == 400
    }
  })
}

test "renaming a merged side frees the host's old name, but never the joiner's" {
  with_server(() => {
    captain = open_season(a_to_d)[0]
    expect outcome(merge(samples.b, samples.a, name: "b")) == "409 name_taken"
    expect outcome(merge(samples.b, samples.a, name: "United")) == "200"
    expect ["A", "B", "united"].map(name => outcome(enter_team(1, name, captain)))
      == ["201", "409 name_taken", "409 name_taken"]

    report = merge(samples.d, samples.c, name: "c")
    expect report.status() == 200 and change_types(report)[2] == "c: renamed joined_by"
  })
}

fn is_control(code: Int) -> Bool { code is 0..=0x1f | 0x7f..=0x9f }

test "each character is refused, counts for nothing or is seen" {
  for code in 0..=0x10ffff {
    c = Char.of(u32(code)) else continue
    is_unseen = unicode.is_default_ignorable(c)
    expect (Name.of("A{c}B") is none) == is_control(code)
    expect (Name.of(" {c}{c}") is none) == (is_control(code) or is_unseen or c.is_space())
    expect (key("A{c}B") == key("AB")) == is_unseen
  }
}

fn find_unseen() -> List<Char> {
  var found = List<Char>()
  for code in 0..=0x10ffff {
    if Char.of(u32(code)) is some(c) and unicode.is_default_ignorable(c) { found.push(c) }
  }

  found
}

const unseen: List<Char> = find_unseen()

// Names that all look different. Some have letters that are typed in parts.
const looks: [Str; 4] = ["Red Sox", " RedSox ", "Re\u{301}d  Sox", "\u{1112}\u{1161}\u{11ab}"]

type Look = Int where 0 <= it <= 3

// One of those names, with unseen characters put in it.
data Disguise { look: Look, is_upper: Bool, additions: List<(u8, u8)> }

fn Disguise.name(self) -> Text {
  var chars = looks[@look].char_list()
  for (at, pick) in @additions.first_items(9) { chars.insert(at % (chars.size + 1), unseen[pick]) }

  name = chars.map(c => "{c}").join("")
  if @is_upper { unicode.upper(name) } else { name }
}

test "a name is taken exactly when one that looks the same is" (disguises: [Disguise; 8]) {
  set_time_limit(120s)
  with_server(() => {
    (season, ann) = (add_season("Spring"), add_person("Ann", "captain"))
    var seen = Set<Int>()
    for disguise in disguises {
      (name, is_new) = (disguise.name(), seen.add(disguise.look))
      for reply in [
        secretary().post("/seasons", named(name)),
        secretary().post("/fields", named(name)),
        enter_team(season, name, ann),
      ] {
        if is_new {
          expect reply.text_at("name") == name
        } else {
          expect reply.text_at("code") == "name_taken"
        }
      }
    }
  })
}

// The key that was stored while an unseen character still made a difference.
fn older_key(name: Str) -> Text { unicode.words(unicode.name_key(name)).join(" ") }

fn expect_kept_and_taken(stored: [Text], taken: [Text]) {
  older_keys = stored.map(name => older_key(name))
  inserts: [sql.Statement] = [
    "insert into field (name, name_key) select * from unnest({stored}::text[], {older_keys}::text[])",
    """
      insert into season (name, name_key, percent_to_stand, win_points, draw_points)
      select name, name_key, 50, 3, 1 from field order by id
      """,
  ]

  scenes.with_upgraded_server(:before_drop_unseen_from_name_keys, inserts, () => {
    for path in ["/seasons", "/fields"] {
      for name in taken {
        expect secretary().post(path, named(name)).text_at("code") == "name_taken"
      }

      expect names_in(secretary().get(path).json_at("items")) == stored
      expect secretary().post(path, named("Owls")).status() == 201
    }
  })
}

test "stored names that look alike are all kept, and a new one can't look like them" (
  disguises: [Disguise; 6],
) {
  set_time_limit(120s)
  var stored = disguises.map(disguise => disguise.name()).sorted_by(name => older_key(name))
  stored.dedup_by(name => older_key(name))  // Even that version refused these.
  expect_kept_and_taken(stored, stored + disguises.map(disguise => "{looks[disguise.look]}"))
}

test "no unseen character in a stored name makes it differ from a new one" {
  (stored, taken) =
    (List.filled_by(50, i => "{i} {every_fiftieth_unseen(i)}"), List.filled_by(50, i => "{i}"))

  expect_kept_and_taken(stored + ["\u{200b}", "\u{200c}"], taken)
}

fn every_fiftieth_unseen(first: Int) -> Text {
  var text = ""
  for i in first..unseen.size by 50 { text.push_char(unseen[i]) }
  text
}

test "teams and players whose stored names would now be refused still work" {
  stored: [sql.Statement] = [
    """
      insert into season (name, name_key, percent_to_stand, win_points, draw_points)
      values ('\u{200b}', '\u{200b}', 50, 3, 1)
      """,
    "insert into account (name, role) values ('A\tB', 'captain')",
    """
      insert into team (season_id, name, name_key, captain_id) select 1, name, lower(name), 2
      from unnest(array['Lions', 'Lions\u{200b}', 'Rams\u{200b}', '\u{200b}']) name
      """,
    "insert into player (team_id, name, shirt, registered_at) values (4, 'A\nB', 9, now())",
  ]

  scenes.with_upgraded_server(:before_drop_unseen_from_name_keys, stored, () => {
    expect secretary().get("/accounts").text_at("items.1.name") == "A\tB"
    ann = add_person("Ann", "captain")
    expect enter_team(1, "Rams", ann).text_at("code") == "name_taken"
    expect secretary().put("/teams/4/captain", "\{\"captain_id\":{ann.id}\}").status() == 200

    for body in [`{"shirt":8}`, `{"name":"A\nB","shirt":7}`] {
      expect ann.client.patch("/players/1", body).status() == 200
    }

    expect secretary().patch("/players/1", named("A\nC")).text_at("field") == "name"
    expect scenes.make_draw().status() == 201
    expect scenes.choose_walkovers(secretary(), 3).text_at("name") == "\u{200b}"
    expect merge(4, 2).status() == 200 and scenes.withdraw(3).status() == 200
    expect scenes.roster(2) == ["7 A\nB"] and ann.client.get("/teams/2/changes").int_at("size") == 2
    expect names_in(secretary().get("/seasons/1/teams").body)
      == ["Lions", "Lions\u{200b}", "Rams\u{200b}", "\u{200b}"]
  })
}
