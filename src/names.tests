import json
import keys
import server/scenarios { Reply }
import ./scenes { Person, add_person, add_season, enter_team, secretary, with_server }

with scenarios
with Keys, keys.KeyChecks = scenes.fake_keys()

// An undrawn season of two teams, the first of which has a player. Returns their captain.
fn set_up() -> Person {
  (season, ann) = (add_season("Spring"), add_person("Ann", "captain"))
  for name in ["Lions", "Red Sox"] { expect enter_team(season, name, ann).status() == 201 }
  expect scenes.register(ann.client, 1, "Kim", 9).status() == 201
  ann
}

fn named(name: Str) -> Text { json.object().put("name", name).finish() }

// Sends the name to each route that takes one.
fn give_everywhere(name: Str, captain: Person) -> List<Reply> {
  [
    secretary().post("/seasons", named(name)),
    secretary().post("/fields", named(name)),
    secretary().post("/accounts", json.object().put("name", name).put("role", "referee").finish()),
    enter_team(1, name, captain),
    scenes.register(captain.client, 1, name, 4),
    secretary().patch("/players/1", named(name)),
    captain.client.patch("/players/1", named(name)),
    scenes.merge(2, 1, name),
  ]
}

fn expect_refused_everywhere(name: Str, captain: Person) {
  for reply in give_everywhere(name, captain) {
    expect reply.status() == 400 and reply.text_at("field") == "name"
  }
}

test "a name can't look blank, or have a control character" {
  with_server(() => {
    ann = set_up()
    for name in [" ", "\u{200b}", " \u{feff} ", "A\nB", "A\tB", "A\u{1b}", "A\u{0}"] {
      expect_refused_everywhere(name, ann)
    }
  })
}

test "a character that can't be seen is kept, but doesn't make a name differ" {
  with_server(() => {
    ann = set_up()
    expect enter_team(1, "Owls\u{200d}", ann).status() == 201
    expect secretary().get("/seasons/1/teams").text_at("2.name") == "Owls\u{200d}"
    for name in ["Lions\u{200b}", "Li\u{ad}ons", "Red \u{200b} Sox", "Owls"] {
      expect enter_team(1, name, ann).text_at("code") == "name_taken"
    }

    expect scenes.merge(2, 1, name: "O\u{2060}wls").text_at("code") == "name_taken"
  })
}
