import keys
import server/scenarios
import ./scenes { add_person, add_season, enter_team, secretary, with_server }

with scenarios
with Keys, keys.KeyChecks = scenes.fake_keys()

test "a team has a captain, and a name that's its own in its season" {
  with_server(() => {
    (spring, fall) = (add_season("Spring"), add_season("Fall"))
    (ann, rex) = (add_person("Ann", "captain"), add_person("Rex", "referee"))
    expect enter_team(spring, "Lions", ann).status() == 201
    expect enter_team(spring, "LIONS ", ann).text_at("code") == "name_taken"
    expect enter_team(fall, "Lions", ann).status() == 201
    expect enter_team(spring, "Owls", rex).text_at("code") == "not_a_captain"
    expect enter_team(99, "Owls", ann).status() == 404

    listed = rex.client.get("/seasons/{spring}/teams")
    expect listed.int_at("size") == 1 and listed.int_at("0.captain_id") == ann.id
  })
}

test "only the secretary replaces a captain" {
  with_server(() => {
    (ann, bo) = (add_person("Ann", "captain"), add_person("Bo", "captain"))
    team = enter_team(add_season("Spring"), "Lions", ann).int_at("id")
    body = "\{\"captain_id\":{bo.id}\}"
    expect bo.client.put("/teams/{team}/captain", body).status() == 403
    expect secretary().put("/teams/{team}/captain", body).int_at("captain_id") == bo.id
  })
}

test "a captain who is replaced loses the roster to the new one" {
  with_server(() => {
    (ann, bo) = (add_person("Ann", "captain"), add_person("Bo", "captain"))
    team = enter_team(add_season("Spring"), "Lions", ann).int_at("id")
    kim = scenes.register(ann.client, team, "Kim", 9).int_at("id")
    expect secretary().put("/teams/{team}/captain", "\{\"captain_id\":{bo.id}\}").status() == 200
    expect ann.client.delete("/players/{kim}").status() == 403
    expect bo.client.delete("/players/{kim}").status() == 204
  })
}

test "a name is taken whatever kind of space is typed in it" {
  with_server(() => {
    (season, ann) = (add_season("North End"), add_person("Ann", "captain"))
    _ = enter_team(season, "North End", ann)
    _ = scenes.add_field("North End")
    for name in ["North\u{a0}End", "North \u{2009}End", "North\u{3000}End"] {
      expect enter_team(season, name, ann).text_at("code") == "name_taken"
      body = json.object().put("name", name).finish()
      for path in ["/seasons", "/fields"] {
        expect secretary().post(path, body).text_at("code") == "name_taken"
      }
    }
  })
}
