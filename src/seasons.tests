import keys
import server/scenarios { anonymous }
import ./scenes { add_person, secretary, with_server }

with scenarios
with Keys, keys.KeyChecks = scenes.fake_keys()

test "the secretary opens a season, with the usual rules unless it has its own" {
  with_server(() => {
    expect anonymous().post("/seasons", `{"name":"Spring"}`).status() == 401
    expect secretary().post("/seasons", `{"name":"Spring"}`).body
      == `{"id":1,"name":"Spring","percent_to_stand":50,"win_points":3,"draw_points":1}`

    own = secretary().post("/seasons", `{"name":"Fall","percent_to_stand":75,"win_points":2}`)
    expect own.int_at("percent_to_stand") == 75 and own.int_at("win_points") == 2

    expect secretary().post("/seasons", `{"name":"SPRING"}`).text_at("code") == "name_taken"
    for body in [
      `{"name":" "}`,
      `{"name":"A","percent_to_stand":101}`,
      `{"name":"A","draw_points":4}`,
    ] {
      expect secretary().post("/seasons", body).status() == 400
    }
  })
}

test "a captain reads the seasons, but can't open one" {
  with_server(() => {
    ann = add_person("Ann", "captain").client
    expect ann.post("/seasons", `{"name":"Mine"}`).status() == 403
    _ = secretary().post("/seasons", `{"name":"Spring"}`)
    expect ann.get("/seasons").text_at("items.0.name") == "Spring"
  })
}
