import keys
import tasks
import server/scenarios { day, kill, start, wait }
import ./scenes {
  Person, add_field, add_person, add_season, book, draw_season, enter_result, enter_team, register,
  rounds, secretary, table_lines, with_server, withdraw,
}

with scenarios
with Keys, keys.KeyChecks = scenes.fake_keys()

const lions = 1
const owls = 2
const pumas = 3
const rams = 4

// Four teams, of which the Lions have beaten the Rams and the Pumas have beaten the Owls.
fn play_first_round() -> List<Person> {
  captains = draw_season(["Lions", "Owls", "Pumas", "Rams"])
  expect rounds() == ["1v4 3v2", "2v1 4v3", "1v3 2v4"]
  _ = enter_result(secretary(), 1, 2, 0)
  _ = enter_result(secretary(), 2, 1, 0)
  captains
}

test "a team that withdraws early has its results voided, and its opponents get byes" {
  with_server(() => {
    _ = play_first_round()
    report = withdraw(rams)
    expect report.json_at("ruling") == `{"played":1,"matches":3,"results":"voided"}`
    expect report.json_at("standings") == secretary().get("/seasons/1/table").body
    expect table_lines() == ["1 Pumas 3", "2 Lions 0", "3 Owls 0"]
    expect rounds() == ["1v4 3v2", "2v1 bye:3", "1v3 bye:2"]
  })
}

test "a team that withdraws late keeps its results, but not its position" {
  with_server(() => {
    _ = play_first_round()
    _ = enter_result(secretary(), 3, 1, 1)
    expect withdraw(lions).json_at("ruling") == `{"played":2,"matches":3,"results":"stand"}`
    expect table_lines() == ["1 Pumas 3", "2 Owls 1", "3 Rams 0", "- Lions 4"]

    // A result that stands can still be corrected.
    expect enter_result(secretary(), 3, 2, 1).status() == 200
    expect table_lines() == ["1 Pumas 3", "2 Owls 3", "3 Rams 0", "- Lions 3"]
  })
}

test "a called-off match's field and referee can be booked again" {
  with_server(() => {
    _ = play_first_round()
    (north, rex) = (add_field("North"), add_person("Rex", "referee"))
    _ = book(4, north, rex)
    expect book(3, north, rex).status() == 409

    report = withdraw(rams)
    expect report.int_at("released.size") == 1 and report.int_at("released.0.fixture_id") == 4
    expect report.int_at("released.0.booking.referee_id") == rex.id
    expect rex.client.get("/bookings?referee_id={rex.id}").int_at("items.size") == 0
    expect book(3, north, rex).status() == 200
  })
}

test "nothing brings a withdrawn team back" {
  with_server(() => {
    captain = play_first_round()[3].client
    expect captain.post("/teams/{rams}/withdrawal", "").status() == 403
    expect withdraw(rams).status() == 200 and withdraw(99).status() == 404
    expect withdraw(rams).text_at("code") == "team_has_left"
    expect register(captain, rams, "Kim", 9).text_at("code") == "team_has_left"
    expect enter_result(secretary(), 1, 0, 5).text_at("code") == "voided"
    expect enter_result(secretary(), 4, 5, 0).text_at("code") == "cancelled"
    expect book(4, add_field("North"), add_person("Rex", "referee")).text_at("code") == "cancelled"
  })
}

test "a withdrawal waits for the result of a match that has kicked off" {
  with_server(() => {
    _ = play_first_round()
    rex = add_person("Rex", "referee")
    _ = book(4, add_field("North"), rex)
    kill()
    wait(day * 6)
    start([])
    expect withdraw(rams).text_at("code") == "result_outstanding"
    _ = enter_result(rex.client, 4, 0, 0)
    expect withdraw(rams).text_at("ruling.results") == "stand"
  })
}

test "a team that withdraws before the draw is left out of it" {
  with_server(() => {
    (season, ann) = (add_season("Spring"), add_person("Ann", "captain"))
    for name in ["Lions", "Owls", "Pumas"] { _ = enter_team(season, name, ann) }
    expect withdraw(owls).int_at("standings.size") == 2
    _ = secretary().post("/seasons/{season}/rounds", `{"legs":1}`)
    expect rounds() == ["1v3"]
  })
}

test "a result that races a withdrawal either counts toward it or is refused" {
  with_server(() => {
    _ = play_first_round()
    replies = simulate(only: [], () => tasks.map_index(2, i => {
      if i == 0 { withdraw(rams) } else { enter_result(secretary(), 4, 0, 3) }
    }))

    expect (replies[0].text_at("ruling.results"), replies[1].status()) is ("stand", 200)
      | ("voided", 409)
    expect table_lines()[0] == if replies[1].status() == 200 { "1 Pumas 6" } else { "1 Pumas 3" }
  })
}

test "each team is told what a withdrawal changed for it, and can read that again later" {
  with_server(() => {
    captains = play_first_round()
    _ = book(4, add_field("North"), add_person("Rex", "referee"))
    report = withdraw(rams)
    expect scenes.change_types(report) == [
      "Lions: result_voided standing_changed",
      "Owls: bye",  // They were third before, and still are.
      "Pumas: bye standing_changed",
      "Rams: withdrew result_voided fixture_cancelled fixture_cancelled standing_changed",
    ]
    expect report.json_at("teams.0.changes")
      == `[{"type":"result_voided","fixture_id":1,"round":1,"opponent_id":4},`
        + `{"type":"standing_changed","from":{"position":1,"played":1,"points":3},`
        + `"to":{"position":2,"played":0,"points":0}}]`
    expect report.json_at("teams.1.changes.0")
      == `{"type":"bye","fixture_id":6,"round":3,"opponent_id":4}`
    expect report.int_at("teams.2.changes.0.released.field_id") == 1

    scenarios.power_loss()
    start([])
    kept = captains[2].client.get("/teams/{pumas}/changes")
    expect kept.int_at("size") == 1 and kept.int_at("0.departed_team_id") == rams
    expect kept.json_at("0.changes") == report.json_at("teams.2.changes")
  })
}

test "a retry gets the first report, even if a reply is lost" {
  with_server(() => {
    _ = play_first_round()
    client = secretary().with_header("idempotency-key", "k")
    _ = simulate(only: [:lost_reply], () => client.post("/teams/{rams}/withdrawal", ""))
    expect client.post("/teams/{rams}/withdrawal", "").text_at("ruling.results") == "voided"
    expect secretary().get("/teams/{lions}/changes").int_at("size") == 1
  })
}
