// What's common to withdrawals and mergers. Each narrower subject has a departure_*.tests or a
// merger_*.tests, and seasons with walkovers have walkovers.tests.
import json
import keys
import tasks
import server/scenarios { start }
import server/test_db
import ./samples { five_teams, lions, owls, play_first_round, pumas, rams }
import ./scenes {
  add_field, add_person, add_season, book, draw_season, enter_result, enter_team, make_draw, merge,
  open_season, register, roster, rounds, secretary, table_lines, with_server, withdraw,
}

with scenarios
with Keys, keys.KeyChecks = scenes.fake_keys()

// ## The report, and the bookings that it releases

test "each team is told what a withdrawal changed for it, and can read that again later" {
  with_server(() => {
    captains = play_first_round()
    _ = book(4, add_field("North"), add_person("Rex", "referee"))
    report = withdraw(rams)
    expect scenes.change_types(report) == [
      "Lions: result_voided standing_changed",
      "Owls: bye",  // They were third before, and still are.
      "Pumas: bye standing_changed",
      "Rams: withdrew result_voided fixture_cancelled fixture_cancelled standing_changed",
    ]
    expect report.json_at("teams.0.changes")
      == `[{"type":"result_voided","fixture_id":1,"round":1,"opponent_id":4},`
        + `{"type":"standing_changed","from":{"position":1,"played":1,"points":3},`
        + `"to":{"position":2,"played":0,"points":0}}]`
    expect report.json_at("teams.1.changes.0")
      == `{"type":"bye","fixture_id":6,"round":3,"opponent_id":4}`
    expect report.int_at("teams.2.changes.0.released.field_id") == 1

    scenarios.power_loss()
    start([])
    kept = captains[2].client.get("/teams/{pumas}/changes")
    expect kept.int_at("size") == 1 and kept.int_at("0.departed_team_id") == rams
    expect kept.json_at("0.changes") == report.json_at("teams.2.changes")
  })
}

test "a called-off match's field and referee can be booked again" {
  with_server(() => {
    _ = play_first_round()
    (north, rex) = (add_field("North"), add_person("Rex", "referee"))
    _ = book(4, north, rex)
    expect book(3, north, rex).status() == 409

    report = withdraw(rams)
    expect report.int_at("released.size") == 1 and report.int_at("released.0.fixture_id") == 4
    expect report.int_at("released.0.booking.referee_id") == rex.id
    expect rex.client.get("/bookings?referee_id={rex.id}").int_at("items.size") == 0
    expect book(3, north, rex).status() == 200
  })
}

// Describes each booking in a list of fixtures or releases, as in "4 field 1 at 12".
fn bookings_in(list_json: Str, id_field: Str) -> List<Text> {
  parsed = json.parse(list_json)
  parsed.root().items().map(item => {
    booking = item.at("booking")
    hour = booking.at("starts_at").text()[11..13]
    "{item.at(id_field).int()} field {booking.at("field_id").int()} at {hour}"
  })
}

test "a departure releases the bookings of all that it calls off, and keeps every other" {
  with_server(() => {
    _ = draw_season(five_teams)
    fields = [add_field("North"), add_field("South")]
    referees = [add_person("Rex", "referee"), add_person("Sue", "referee")]
    for i in 0..9 {  // The last fixture has no booking.
      expect book(i + 1, fields[i % 2], referees[i % 2], hour: 10 + i / 2 * 2).status() == 200
    }

    scenes.move_clock_to(hour: 11)
    _ = enter_result(secretary(), 2, 1, 0)

    // The Rams' first match is voided, but it was played, so it keeps its booking.
    expect bookings_in(withdraw(rams).json_at("released"), "fixture_id")
      == ["6 field 2 at 14", "7 field 1 at 16"]

    // The Owls' first match is put off until the evening. The Lions take over that and their match
    // in the fourth round, since they have both rounds free.
    expect book(1, fields[0], referees[0], hour: 20).status() == 200
    report = merge(owls, lions)
    expect bookings_in(report.json_at("released"), "fixture_id") == ["3 field 1 at 12"]
    expect report.int_at("released.0.round") == 2
    expect bookings_in(secretary().get("/bookings").json_at("items"), "id") == [
      "2 field 2 at 10", "4 field 2 at 12", "5 field 1 at 14", "8 field 2 at 16",
      "9 field 1 at 18", "1 field 1 at 20",
    ]
  })
}

// ## A team that has left

test "nothing brings a withdrawn team back" {
  with_server(() => {
    captain = play_first_round()[3].client
    expect captain.post("/teams/{rams}/withdrawal", "").status() == 403
    expect withdraw(rams).status() == 200 and withdraw(99).status() == 404
    expect withdraw(rams).text_at("code") == "team_has_left"
    expect register(captain, rams, "Kim", 9).text_at("code") == "team_has_left"
    expect enter_result(secretary(), 1, 0, 5).text_at("code") == "voided"
    expect enter_result(secretary(), 4, 5, 0).text_at("code") == "cancelled"
    expect book(4, add_field("North"), add_person("Rex", "referee")).text_at("code") == "cancelled"
  })
}

test "a withdrawn team's roster is frozen, and a merged player answers to their new captain" {
  with_server(() => {
    captains = play_first_round().map(person => person.client)
    (kim, lee) = (register(secretary(), rams, "Kim", 9), register(secretary(), owls, "Lee", 9))
    (frozen, moved) = ("/players/{kim.int_at("id")}", "/players/{lee.int_at("id")}")
    expect withdraw(rams).status() == 200 and merge(owls, lions).status() == 200

    for client in [captains[3], secretary()] {
      expect client.patch(frozen, `{"shirt":1}`).text_at("code") == "team_has_left"
      expect client.delete(frozen).text_at("code") == "team_has_left"
    }

    expect roster(rams) == ["9 Kim"]
    expect register(captains[1], owls, "Max", 1).text_at("code") == "team_has_left"
    expect captains[1].patch(moved, `{"shirt":1}`).status() == 403
    expect captains[0].patch(moved, `{"shirt":1}`).status() == 200
  })
}

test "a team that withdraws before the draw is left out of it" {
  with_server(() => {
    _ = open_season(["Lions", "Owls", "Pumas"])
    expect withdraw(owls).int_at("standings.size") == 2
    _ = make_draw()
    expect rounds() == ["1v3"]
  })
}

// ## Refusals, retries and races

test "a merger that's refused changes nothing" {
  with_server(() => {
    captains = play_first_round()
    stranger = enter_team(add_season("Fall"), "Seals", captains[0]).int_at("id")
    _ = withdraw(rams)
    for shirt in 1..=50 {
      for team in [lions, owls] { _ = register(secretary(), team, "Player", shirt) }
    }

    before = test_db.read_rows()
    expect [lions, stranger, 99].all(host => merge(lions, host).text_at("code") == "not_a_host")
    expect merge(lions, rams).text_at("code") == "team_has_left"
    expect merge(rams, lions).text_at("code") == "team_has_left"
    expect merge(lions, pumas, name: "owls").text_at("code") == "name_taken"
    expect merge(lions, owls).text_at("code") == "too_many_players"
    expect captains[0].client.post("/teams/{lions}/merger", `{"into_team_id":3}`).status() == 403
    expect test_db.read_rows() == before

    _ = secretary().delete("/players/1")
    expect merge(lions, owls).status() == 200 and roster(owls).size == 99
  })
}

test "a retry gets the first report, even if a reply is lost" {
  with_server(() => {
    _ = play_first_round()
    client = secretary().with_header("idempotency-key", "k")
    _ = simulate(only: [:lost_reply], () => client.post("/teams/{rams}/withdrawal", ""))
    expect client.post("/teams/{rams}/withdrawal", "").text_at("ruling.results") == "voided"
    expect secretary().get("/teams/{lions}/changes").int_at("size") == 1
  })
}

test "a result that races a withdrawal either counts toward it or is refused" {
  with_server(() => {
    _ = play_first_round()
    replies = simulate(only: [], () => tasks.map_index(2, i => {
      if i == 0 { withdraw(rams) } else { enter_result(secretary(), 4, 0, 3) }
    }))

    expect (replies[0].text_at("ruling.results"), replies[1].status()) is ("stand", 200)
      | ("voided", 409)
    expect table_lines()[0] == if replies[1].status() == 200 { "1 Pumas 6" } else { "1 Pumas 3" }
  })
}

test "when two teams join each other at once, one of them carries on with every player" {
  with_server(() => {
    captains = play_first_round()
    _ = register(captains[0].client, lions, "Kim", 9)
    statuses = simulate(only: [], () => tasks.map_index(3, i => match i {
      0 => merge(owls, lions).status()
      1 => merge(lions, owls).status()
      else => register(captains[1].client, owls, "Lee", 9).status()
    }))

    expect statuses[..2].sorted() == [200, 409] and statuses[2] is 201 | 409
    (host, joiner) = if statuses[0] == 200 { (lions, owls) } else { (owls, lions) }
    expect roster(joiner) == []
    expect roster(host).join(", ") == if statuses[2] == 201 { "1 Lee, 9 Kim" } else { "9 Kim" }
  })
}
