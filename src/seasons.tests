import keys
import server/scenarios { anonymous }
import ./scenes {
  add_person, choose_walkovers, draw_season, merge, outcome, secretary, with_server, withdraw,
}

with scenarios
with Keys, keys.KeyChecks = scenes.fake_keys()

test "the secretary opens a season, with the usual rules unless it has its own" {
  with_server(() => {
    expect anonymous().post("/seasons", `{"name":"Spring"}`).status() == 401
    expect secretary().post("/seasons", `{"name":"Spring"}`).body
      == `{"id":1,"name":"Spring","percent_to_stand":50,"win_points":3,"draw_points":1}`

    own = secretary().post("/seasons", `{"name":"Fall","percent_to_stand":75,"win_points":2}`)
    expect own.int_at("percent_to_stand") == 75 and own.int_at("win_points") == 2

    expect secretary().post("/seasons", `{"name":"SPRING"}`).text_at("code") == "name_taken"
    for body in [
      `{"name":" "}`,
      `{"name":"A","percent_to_stand":101}`,
      `{"name":"A","draw_points":4}`,
    ] {
      expect secretary().post("/seasons", body).status() == 400
    }
  })
}

test "a captain reads the seasons, but can't open one" {
  with_server(() => {
    ann = add_person("Ann", "captain").client
    expect ann.post("/seasons", `{"name":"Mine"}`).status() == 403
    _ = secretary().post("/seasons", `{"name":"Spring"}`)
    expect ann.get("/seasons").text_at("items.0.name") == "Spring"
  })
}

test "a season can be opened with walkovers of 1 to 99 goals" {
  with_server(() => {
    for goals in [0, 1, 99, 100] {
      body = json.object().put("name", "By {goals}").put("walkover_goals", goals).finish()
      reply = secretary().post("/seasons", body)
      if goals is 0 | 100 {
        expect reply.status() == 400
      } else {
        expect reply.int_at("walkover_goals") == goals
      }
    }
  })
}

test "only the secretary sets, changes or turns off walkovers, even in midseason" {
  with_server(() => {
    captain = draw_season(["Lions", "Owls", "Pumas"])[0].client
    _ = scenes.enter_result(secretary(), 1, 1, 1)
    without = secretary().get("/seasons").body
    for client in [captain, add_person("Rex", "referee").client] {
      expect choose_walkovers(client, 2).status() == 403
      expect client.delete("/seasons/1/walkovers").status() == 403
    }

    for goals in [0, 100] { expect choose_walkovers(secretary(), goals).status() == 400 }
    for body in [`{}`, `{"walkover_goals":null}`] {
      expect secretary().put("/seasons/1/walkovers", body).status() == 400
    }

    expect choose_walkovers(secretary(), 2, season: 9).status() == 404
    expect secretary().delete("/seasons/9/walkovers").status() == 404
    expect secretary().get("/seasons").body == without

    for goals in [2, 2, 99] {
      season = choose_walkovers(secretary(), goals)
      expect season.status() == 200 and season.int_at("walkover_goals") == goals
      expect secretary().get("/seasons").json_at("items.0") == season.body
    }

    for _ in 0..2 {
      expect secretary().delete("/seasons/1/walkovers").status() == 204
    }

    expect secretary().get("/seasons").body == without
  })
}

test "a season's choice of walkovers is fixed once a team that was in its draw has left" {
  with_server(() => {
    _ = draw_season(["Lions", "Owls"])
    if each(false, true) { _ = choose_walkovers(secretary(), 2) }
    leaver = each(1, 2)
    report = if each(false, true) { merge(leaver, 3 - leaver) } else { withdraw(leaver) }
    expect report.status() == 200

    before = secretary().get("/seasons").body
    for refusal in [choose_walkovers(secretary(), 2), secretary().delete("/seasons/1/walkovers")] {
      expect outcome(refusal) == "409 rules_are_fixed"
    }

    expect secretary().get("/seasons").body == before
    expect choose_walkovers(secretary(), 2, season: scenes.add_season("Fall")).status() == 200
  })
}
