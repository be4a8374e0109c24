import keys
import server/scenarios
import ./samples { four_teams }
import ./scenes {
  add_person, book, draw_season, enter_result, rounds, secretary, table_lines, with_server,
}

with scenarios
with Keys, keys.KeyChecks = scenes.fake_keys()

test "only a match's referee or the secretary enters its result" {
  with_server(() => {
    captains = draw_season(["Lions", "Owls"])
    (rex, sue) = (add_person("Rex", "referee"), add_person("Sue", "referee"))
    expect enter_result(rex.client, 1, 2, 0).status() == 403
    _ = book(1, scenes.add_field("North"), rex)
    expect [sue, captains[0]].all(person => enter_result(person.client, 1, 2, 0).status() == 403)
    expect enter_result(rex.client, 1, -1, 0).status() == 400

    expect enter_result(rex.client, 1, 2, 0).json_at("state")
      == `{"type":"played","home_goals":2,"away_goals":0}`
    expect table_lines() == ["1 Lions 3", "2 Owls 0"]
    expect enter_result(secretary(), 1, 0, 2).status() == 200
    expect table_lines() == ["1 Owls 3", "2 Lions 0"]
  })
}

test "a match's result follows its booking, which no referee can make" {
  with_server(() => {
    _ = draw_season(["Lions", "Owls"])
    (rex, sue) = (add_person("Rex", "referee"), add_person("Sue", "referee"))
    north = scenes.add_field("North")
    booking = book(1, north, rex).json_at("booking")
    expect book(1, north, sue).status() == 200
    expect rex.client.put("/fixtures/1/booking", booking).status() == 403
    expect enter_result(rex.client, 1, 2, 0).status() == 403
    expect enter_result(sue.client, 1, 2, 0).status() == 200
    expect rex.client.delete("/fixtures/1/result").status() == 403

    expect secretary().delete("/fixtures/1/booking").status() == 204
    expect enter_result(sue.client, 1, 0, 2).status() == 403
  })
}

test "the table goes by points, then goal difference, then goals scored" {
  with_server(() => {
    _ = draw_season(four_teams)
    expect rounds()[0] == "1v4 3v2"
    _ = enter_result(secretary(), 1, 1, 0)
    _ = enter_result(secretary(), 2, 1, 0)
    expect table_lines() == ["1 Lions 3", "1 Pumas 3", "3 Owls 0", "3 Rams 0"]
    _ = enter_result(secretary(), 2, 3, 2)
    expect table_lines() == ["1 Pumas 3", "2 Lions 3", "3 Owls 0", "4 Rams 0"]
    _ = enter_result(secretary(), 1, 2, 0)
    expect table_lines() == ["1 Lions 3", "2 Pumas 3", "3 Owls 0", "4 Rams 0"]
    _ = enter_result(secretary(), 2, 4, 4)
    expect table_lines() == ["1 Lions 3", "2 Owls 1", "2 Pumas 1", "4 Rams 0"]

    expect secretary().get("/seasons/1/table").json_at("3")
      == `{"position":4,"team_id":4,"name":"Rams","status":"active","played":1,"won":0,`
        + `"drawn":0,"lost":1,"goals_for":0,"goals_against":2,"points":0}`
  })
}

test "a mistaken result can be taken back, until one of its teams leaves" {
  with_server(() => {
    captains = draw_season(["Lions", "Owls"])
    _ = enter_result(secretary(), 1, 2, 0)
    expect captains[1].client.delete("/fixtures/1/result").status() == 403
    expect secretary().delete("/fixtures/1/result").status() == 204
    expect table_lines() == ["1 Lions 0", "1 Owls 0"]

    _ = enter_result(secretary(), 1, 2, 0)
    _ = scenes.withdraw(2)
    expect secretary().delete("/fixtures/1/result").text_at("code") == "team_has_left"
  })
}
