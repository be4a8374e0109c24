import json
import keys
import tasks
import server/scenarios { Reply, start }
import server/test_db
import ./samples { five_teams, four_teams, lions, owls, play_first_round, pumas, rams, seals }
import ./scenes {
  Person, Rules, add_field, add_fields_and_referees, add_person, add_season, book, book_apart,
  draw_season, enter_result, enter_team, make_draw, merge, open_season, outcome, register,
  register_in, roster, rounds, secretary, table_lines, with_server, withdraw,
}

with scenarios
with Keys, keys.KeyChecks = scenes.fake_keys()

test "a team that withdraws early has its results voided, and its opponents get byes" {
  with_server(() => {
    _ = play_first_round()
    report = withdraw(rams)
    expect report.json_at("ruling") == `{"played":1,"matches":3,"results":"voided"}`
    expect report.json_at("standings") == secretary().get("/seasons/1/table").body
    expect table_lines() == ["1 Pumas 3", "2 Lions 0", "3 Owls 0"]
    expect rounds() == ["1v4 3v2", "2v1 bye:3", "1v3 bye:2"]
  })
}

test "a team that withdraws late keeps its results, but not its position" {
  with_server(() => {
    _ = play_first_round()
    _ = enter_result(secretary(), 3, 1, 1)
    expect withdraw(lions).json_at("ruling") == `{"played":2,"matches":3,"results":"stand"}`
    expect table_lines() == ["1 Pumas 3", "2 Owls 1", "3 Rams 0", "- Lions 4"]

    // A result that stands can still be corrected.
    expect enter_result(secretary(), 3, 2, 1).status() == 200
    expect table_lines() == ["1 Pumas 3", "2 Owls 3", "3 Rams 0", "- Lions 3"]
  })
}

test "two teams that fold get the same rulings, whichever is recorded first" {
  with_server(() => {
    _ = play_first_round()
    for team in each([lions, owls], [owls, lions]) {
      expect withdraw(team).json_at("ruling") == `{"played":1,"matches":3,"results":"voided"}`
    }

    expect table_lines() == ["1 Pumas 0", "1 Rams 0"]
  })
}

test "a match that's lost to another team's departure counts as unplayed" {
  with_server(() => {
    _ = draw_season(four_teams, Rules { percent_to_stand: 100 })
    for fixture in 1..=4 { _ = enter_result(secretary(), fixture, 1, 0) }

    expect withdraw(lions).status() == 200 and rounds()[2] == "2v4 bye:3"
    expect withdraw(pumas).json_at("ruling") == `{"played":2,"matches":3,"results":"voided"}`
  })
}

test "a match that's taken over counts as played, and doesn't raise the merged side's bar" {
  with_server(() => {
    _ = draw_season(five_teams)
    _ = enter_result(secretary(), 9, 1, 0)
    expect merge(seals, lions).json_at("ruling") == `{"played":1,"matches":4,"results":"voided"}`
    for fixture in [1, 3, 5, 7] { _ = enter_result(secretary(), fixture, 1, 0) }
    expect withdraw(lions).json_at("ruling") == `{"played":5,"matches":4,"results":"stand"}`
  })
}

test "a team that left before the draw has no matches, and adds none to the others'" {
  with_server(() => {
    _ = open_season(five_teams)
    expect withdraw(seals).json_at("ruling") == `{"played":0,"matches":0,"results":"voided"}`

    _ = make_draw(legs: 2)
    for fixture in 1..=6 { _ = enter_result(secretary(), fixture, 1, 0) }
    for team in [lions, owls] {
      expect withdraw(team).json_at("ruling") == `{"played":3,"matches":6,"results":"stand"}`
    }
  })
}

test "a called-off match's field and referee can be booked again" {
  with_server(() => {
    _ = play_first_round()
    (north, rex) = (add_field("North"), add_person("Rex", "referee"))
    _ = book(4, north, rex)
    expect book(3, north, rex).status() == 409

    report = withdraw(rams)
    expect report.int_at("released.size") == 1 and report.int_at("released.0.fixture_id") == 4
    expect report.int_at("released.0.booking.referee_id") == rex.id
    expect rex.client.get("/bookings?referee_id={rex.id}").int_at("items.size") == 0
    expect book(3, north, rex).status() == 200
  })
}

// Describes each booking in a list of fixtures or releases, as in "4 field 1 at 12".
fn bookings_in(list_json: Str, id_field: Str) -> List<Text> {
  parsed = json.parse(list_json)
  parsed.root().items().map(item => {
    booking = item.at("booking")
    hour = booking.at("starts_at").text()[11..13]
    "{item.at(id_field).int()} field {booking.at("field_id").int()} at {hour}"
  })
}

test "a departure releases the bookings of all that it calls off, and keeps every other" {
  with_server(() => {
    _ = draw_season(five_teams)
    fields = [add_field("North"), add_field("South")]
    referees = [add_person("Rex", "referee"), add_person("Sue", "referee")]
    for i in 0..9 {  // The last fixture has no booking.
      expect book(i + 1, fields[i % 2], referees[i % 2], hour: 10 + i / 2 * 2).status() == 200
    }

    scenes.move_clock_to(hour: 11)
    _ = enter_result(secretary(), 2, 1, 0)

    // The Rams' first match is voided, but it was played, so it keeps its booking.
    expect bookings_in(withdraw(rams).json_at("released"), "fixture_id")
      == ["6 field 2 at 14", "7 field 1 at 16"]

    // The Owls' first match is put off until the evening. The Lions take over that and their match
    // in the fourth round, since they have both rounds free.
    expect book(1, fields[0], referees[0], hour: 20).status() == 200
    report = merge(owls, lions)
    expect bookings_in(report.json_at("released"), "fixture_id") == ["3 field 1 at 12"]
    expect report.int_at("released.0.round") == 2
    expect bookings_in(secretary().get("/bookings").json_at("items"), "id") == [
      "2 field 2 at 10", "4 field 2 at 12", "5 field 1 at 14", "8 field 2 at 16",
      "9 field 1 at 18", "1 field 1 at 20",
    ]
  })
}

test "nothing brings a withdrawn team back" {
  with_server(() => {
    captain = play_first_round()[3].client
    expect captain.post("/teams/{rams}/withdrawal", "").status() == 403
    expect withdraw(rams).status() == 200 and withdraw(99).status() == 404
    expect withdraw(rams).text_at("code") == "team_has_left"
    expect register(captain, rams, "Kim", 9).text_at("code") == "team_has_left"
    expect enter_result(secretary(), 1, 0, 5).text_at("code") == "voided"
    expect enter_result(secretary(), 4, 5, 0).text_at("code") == "cancelled"
    expect book(4, add_field("North"), add_person("Rex", "referee")).text_at("code") == "cancelled"
  })
}

test "a withdrawn team's roster is frozen, and a merged player answers to their new captain" {
  with_server(() => {
    captains = play_first_round().map(person => person.client)
    (kim, lee) = (register(secretary(), rams, "Kim", 9), register(secretary(), owls, "Lee", 9))
    (frozen, moved) = ("/players/{kim.int_at("id")}", "/players/{lee.int_at("id")}")
    expect withdraw(rams).status() == 200 and merge(owls, lions).status() == 200

    for client in [captains[3], secretary()] {
      expect client.patch(frozen, `{"shirt":1}`).text_at("code") == "team_has_left"
      expect client.delete(frozen).text_at("code") == "team_has_left"
    }

    expect roster(rams) == ["9 Kim"]
    expect register(captains[1], owls, "Max", 1).text_at("code") == "team_has_left"
    expect captains[1].patch(moved, `{"shirt":1}`).status() == 403
    expect captains[0].patch(moved, `{"shirt":1}`).status() == 200
  })
}

// The Rams are at home to the Pumas in the second round, and the match has kicked off. Returns its
// referee.
fn leave_a_result_outstanding() -> Person {
  _ = play_first_round()
  rex = add_person("Rex", "referee")
  expect book(4, add_field("North"), rex).status() == 200
  scenes.move_clock_to(hour: 20)
  rex
}

test "a withdrawal waits for the result of a match that has kicked off" {
  with_server(() => {
    rex = leave_a_result_outstanding()
    expect withdraw(rams).text_at("code") == "result_outstanding"
    _ = enter_result(rex.client, 4, 0, 0)
    expect withdraw(rams).text_at("ruling.results") == "stand"
  })
}

test "a merger waits for the joining team's result, and the refusal changes nothing" {
  with_server(() => {
    rex = leave_a_result_outstanding()
    before = test_db.read_rows()
    for refusal in [merge(rams, lions), merge(pumas, lions), merge(rams, pumas), withdraw(pumas)] {
      expect outcome(refusal) == "409 result_outstanding"
    }

    expect test_db.read_rows() == before
    _ = enter_result(rex.client, 4, 0, 0)
    expect merge(rams, lions).json_at("ruling") == `{"played":2,"matches":3,"results":"stand"}`
  })
}

test "another team's outstanding result holds up no departure, even if it's the host's" {
  with_server(() => {
    rex = leave_a_result_outstanding()
    expect withdraw(lions).status() == 200
    expect merge(owls, rams).status() == 200
    expect enter_result(rex.client, 4, 1, 0).status() == 200
  })
}

test "a team can leave once the booking of a match that wasn't played is released" {
  with_server(() => {
    _ = leave_a_result_outstanding()
    expect secretary().delete("/fixtures/4/booking").status() == 204
    report = if each(false, true) { merge(rams, lions) } else { withdraw(rams) }
    expect report.json_at("ruling") == `{"played":1,"matches":3,"results":"voided"}`
    expect report.json_at("released") == "[]"
    expect rounds()[1] == "2v1 bye:3"
  })
}

test "a result for a match that's still to come doesn't decide a departure" {
  with_server(() => {
    _ = play_first_round()
    rex = add_person("Rex", "referee")
    _ = book(4, add_field("North"), rex)
    expect enter_result(rex.client, 4, 1, 0).status() == 200

    before = test_db.read_rows()
    for refusal in [withdraw(rams), merge(rams, lions), withdraw(pumas)] {
      expect outcome(refusal) == "409 result_before_kickoff"
    }

    expect test_db.read_rows() == before
    expect rex.client.delete("/fixtures/4/result").status() == 204
    report = withdraw(rams)
    expect report.json_at("ruling") == `{"played":1,"matches":3,"results":"voided"}`
    expect report.int_at("released.0.fixture_id") == 4 and rounds()[1] == "2v1 bye:3"
  })
}

test "a match that was played early counts once its booking is released, and gets no later one" {
  with_server(() => {
    _ = play_first_round()
    (north, rex) = (add_field("North"), add_person("Rex", "referee"))
    _ = enter_result(secretary(), 4, 1, 0)
    expect book(4, north, rex).status() == 200
    leaver = each(rams, pumas)
    expect withdraw(leaver).text_at("code") == "result_before_kickoff"

    expect secretary().delete("/fixtures/4/booking").status() == 204
    expect withdraw(leaver).json_at("ruling") == `{"played":2,"matches":3,"results":"stand"}`
    expect book(4, north, rex).text_at("code") == "team_has_left"

    // Where and when it was played can still be recorded.
    scenes.move_clock_to(hour: 11)
    expect book(4, north, rex).status() == 200
  })
}

test "a team that withdraws before the draw is left out of it" {
  with_server(() => {
    _ = open_season(["Lions", "Owls", "Pumas"])
    expect withdraw(owls).int_at("standings.size") == 2
    _ = make_draw()
    expect rounds() == ["1v3"]
  })
}

test "a result that races a withdrawal either counts toward it or is refused" {
  with_server(() => {
    _ = play_first_round()
    replies = simulate(only: [], () => tasks.map_index(2, i => {
      if i == 0 { withdraw(rams) } else { enter_result(secretary(), 4, 0, 3) }
    }))

    expect (replies[0].text_at("ruling.results"), replies[1].status()) is ("stand", 200)
      | ("voided", 409)
    expect table_lines()[0] == if replies[1].status() == 200 { "1 Pumas 6" } else { "1 Pumas 3" }
  })
}

test "each team is told what a withdrawal changed for it, and can read that again later" {
  with_server(() => {
    captains = play_first_round()
    _ = book(4, add_field("North"), add_person("Rex", "referee"))
    report = withdraw(rams)
    expect scenes.change_types(report) == [
      "Lions: result_voided standing_changed",
      "Owls: bye",  // They were third before, and still are.
      "Pumas: bye standing_changed",
      "Rams: withdrew result_voided fixture_cancelled fixture_cancelled standing_changed",
    ]
    expect report.json_at("teams.0.changes")
      == `[{"type":"result_voided","fixture_id":1,"round":1,"opponent_id":4},`
        + `{"type":"standing_changed","from":{"position":1,"played":1,"points":3},`
        + `"to":{"position":2,"played":0,"points":0}}]`
    expect report.json_at("teams.1.changes.0")
      == `{"type":"bye","fixture_id":6,"round":3,"opponent_id":4}`
    expect report.int_at("teams.2.changes.0.released.field_id") == 1

    scenarios.power_loss()
    start([])
    kept = captains[2].client.get("/teams/{pumas}/changes")
    expect kept.int_at("size") == 1 and kept.int_at("0.departed_team_id") == rams
    expect kept.json_at("0.changes") == report.json_at("teams.2.changes")
  })
}

test "a retry gets the first report, even if a reply is lost" {
  with_server(() => {
    _ = play_first_round()
    client = secretary().with_header("idempotency-key", "k")
    _ = simulate(only: [:lost_reply], () => client.post("/teams/{rams}/withdrawal", ""))
    expect client.post("/teams/{rams}/withdrawal", "").text_at("ruling.results") == "voided"
    expect secretary().get("/teams/{lions}/changes").int_at("size") == 1
  })
}

// ## Mergers

test "the longer-registered player keeps a contested number, whichever team they came from" {
  with_server(() => {
    captains = play_first_round()
    (host, joiner) = (captains[0].client, captains[1].client)
    _ = register(host, lions, "Kim", 9)
    _ = register(joiner, owls, "Lee", 9)
    _ = register(joiner, owls, "Max", 7)
    ned = register(host, lions, "Ned", 7).int_at("id")
    _ = register(joiner, owls, "Oz", 1)
    _ = register(host, lions, "Pat", 5)
    _ = register_in(2015, owls, "Quin", 5)

    report = merge(owls, lions)
    expect roster(lions) == ["1 Oz", "2 Lee", "3 Ned", "4 Pat", "5 Quin", "7 Max", "9 Kim"]
    expect roster(owls) == []
    expect report.contains("\{\"type\":\"shirt_changed\",\"player_id\":{ned},\"from\":7,\"to\":3\}")
    expect register(joiner, lions, "Ray", 20).status() == 403
    expect register(host, lions, "Ray", 20).status() == 201
  })
}

test "those who lose a number choose by seniority, and not by team, number or order of entry" {
  with_server(() => {
    _ = play_first_round()
    _ = register_in(2022, lions, "Kim", 2)
    _ = register_in(2021, owls, "Lee", 8)
    _ = register_in(2021, lions, "Max", 7)
    _ = register_in(2020, owls, "Ned", 9)
    for (team, shirt) in [(owls, 2), (owls, 7), (lions, 8), (lions, 9)] {
      _ = register_in(2010, team, "Veteran", shirt)
    }

    expect merge(owls, lions).status() == 200
    expect roster(lions)[..5] == ["1 Ned", "2 Veteran", "3 Lee", "4 Max", "5 Kim"]
  })
}

// Describes each new number in a team's list of changes, as in "player 2: 9 to 1".
fn renumberings(changes_json: Str) -> List<Text> {
  parsed = json.parse(changes_json)
  parsed.root().items().filter_map(change => {
    if change.at("type").text() != "shirt_changed" { return none }
    "player {change.at("player_id").int()}: {change.at("from").int()} to {change.at("to").int()}"
  })
}

test "a new number is told to the merged side and to the player's old team, and to no other" {
  with_server(() => {
    captains = play_first_round()
    for (team, shirt) in [(lions, 9), (owls, 9), (owls, 7), (lions, 7), (pumas, 9), (rams, 7)] {
      expect register(secretary(), team, "Player", shirt).status() == 201
    }

    report = merge(owls, lions)
    expect List.filled_by(4, i => renumberings(report.json_at("teams.{i}.changes")))
      == [["player 2: 9 to 1", "player 4: 7 to 2"], ["player 2: 9 to 1"], [], []]
    for i, captain in captains {
      kept = captain.client.get("/teams/{i + 1}/changes")
      expect kept.json_at("0.changes") == report.json_at("teams.{i}.changes")
    }

    expect roster(pumas) == ["9 Player"] and roster(rams) == ["7 Player"]
  })
}

test "one team folds, and two others merge" {
  with_server(() => {
    captains = draw_season(["Lions", "Owls", "Pumas", "Rams", "Seals", "Toads"])
    expect rounds() == ["1v6 5v2 4v3", "2v1 3v5 6v4", "1v3 2v6 5v4", "4v1 3v2 6v5", "1v5 2v4 3v6"]
    for fixture in 1..=6 { _ = enter_result(secretary(), fixture, 1, 0) }
    _ = register(captains[3].client, rams, "Kim", 9)
    (north, rex) = (add_field("North"), add_person("Rex", "referee"))
    _ = book(10, north, rex, hour: 10)
    _ = book(14, north, rex, hour: 12)

    expect withdraw(6).text_at("ruling.results") == "voided"
    report = merge(rams, pumas, name: "Pumas & Rams")
    expect report.json_at("ruling") == `{"played":2,"matches":5,"results":"voided"}`

    // The Pumas had a bye in the last round, so they take over that match and its booking.
    expect rounds()[2..] == ["1v3 bye:2 bye:5", "3v2 bye:1 bye:5", "1v5 2v3"]
    expect report.int_at("released.size") == 1 and report.int_at("released.0.fixture_id") == 10
    expect rex.client.get("/bookings").int_at("items.0.away_id") == pumas
    expect table_lines() == ["1 Pumas & Rams 3", "2 Owls 3", "2 Seals 3", "4 Lions 0"]
    expect scenes.change_types(report) == [
      "Lions: bye standing_changed",
      "Owls: opponent_changed",
      "Pumas & Rams: renamed joined_by result_voided fixture_taken_over player_moved standing_changed",
      "Rams: merged_into result_voided fixture_cancelled fixture_cancelled fixture_handed_over"
        + " player_moved standing_changed",
      "Seals: bye",
      "Toads:",
    ]
  })
}

// Books a match at just the time of another of a team's, which an earlier version allowed. Returns
// the booking's JSON.
fn store_overlap(referees: [Person], fixture: Int, with_fixture: Int) -> Text {
  field = book_apart(referees, fixture, hour: 20).int_at("booking.field_id")
  scenes.store("""
    update fixture
    set (starts_at, ends_at) = (select starts_at, ends_at from fixture where id = {with_fixture})
    where id = {fixture}
    """)

  secretary().get("/bookings?field_id={field}").json_at("items.0.booking")
}

// The Lions have taken over the Seals' match against the Owls, and all three are told of that.
fn expect_told_of_takeover(report: Reply, released: Text?) {
  ending = released.map(booking => `,"released":` + booking) else ""
  for (team, kind, opponent) in [
    (lions, "fixture_taken_over", owls),
    (owls, "opponent_changed", lions),
    (seals, "fixture_handed_over", owls),
  ] {
    told = report.json_at("teams.{team - 1}.changes")
    expect told.contains(
      "\"{kind}\",\"fixture_id\":1,\"round\":1,\"opponent_id\":{opponent}{ending}\}"
    )
    expect secretary().get("/teams/{team}/changes").json_at("0.changes") == told
  }
}

test "a match that's taken over loses a booking that overlaps one of the merged side's own" {
  with_server(() => {
    _ = draw_season(five_teams)
    referees = add_fields_and_referees(10)
    own = book_apart(referees, 5, hour: 10).json_at("booking")
    overlapping = book_apart(referees, 1, hour: each(11, 10, 9)).json_at("booking")

    report = merge(seals, lions)
    shown = secretary().get("/seasons/1/rounds")
    expect shown.json_at("0.fixtures.0")
      == `{"id":1,"season_id":1,"round":1,"home_id":1,"away_id":2,"state":{"type":"scheduled"}}`
    expect shown.json_at("2.fixtures.0.booking") == own
    expect report.int_at("released.size") == 1 and report.int_at("released.0.fixture_id") == 1
    expect report.json_at("released.0.booking") == overlapping
    expect_told_of_takeover(report, released: overlapping)

    // The field and the referee are free, but the overlap can't be put back.
    expect secretary().put("/fixtures/1/booking", overlapping).text_at("code") == "team_busy"
    expect secretary().put("/fixtures/10/booking", overlapping).status() == 200
  })
}

test "a match that's taken over keeps a booking that only touches those the merged side keeps" {
  with_server(() => {
    _ = draw_season(five_teams)
    referees = add_fields_and_referees(10)
    expect book_apart(referees, 5, hour: 10).status() == 200
    touching = book_apart(referees, 1, hour: each(12, 8)).json_at("booking")
    called_off = store_overlap(referees, 9, with_fixture: 1)

    report = merge(seals, lions)
    expect rounds()[0] == "1v2 4v3" and rounds()[4] == "2v4 bye:1 bye:3"
    expect secretary().get("/seasons/1/rounds").json_at("0.fixtures.0.booking") == touching
    expect report.int_at("released.size") == 1 and report.int_at("released.0.fixture_id") == 9
    expect report.json_at("released.0.booking") == called_off
    expect_told_of_takeover(report, released: none)
  })
}

test "the two teams' own match becomes a bye" {
  with_server(() => {
    _ = play_first_round()
    expect scenes.change_types(merge(owls, lions))[0] == "Lions: joined_by bye"
    expect rounds()[1..] == ["4v3 bye:1", "1v3 bye:4"]
  })
}

test "a merger that's refused changes nothing" {
  with_server(() => {
    captains = play_first_round()
    stranger = enter_team(add_season("Fall"), "Seals", captains[0]).int_at("id")
    _ = withdraw(rams)
    for shirt in 1..=50 {
      for team in [lions, owls] { _ = register(secretary(), team, "Player", shirt) }
    }

    before = test_db.read_rows()
    expect [lions, stranger, 99].all(host => merge(lions, host).text_at("code") == "not_a_host")
    expect merge(lions, rams).text_at("code") == "team_has_left"
    expect merge(rams, lions).text_at("code") == "team_has_left"
    expect merge(lions, pumas, name: "owls").text_at("code") == "name_taken"
    expect merge(lions, owls).text_at("code") == "too_many_players"
    expect captains[0].client.post("/teams/{lions}/merger", `{"into_team_id":3}`).status() == 403
    expect test_db.read_rows() == before

    _ = secretary().delete("/players/1")
    expect merge(lions, owls).status() == 200 and roster(owls).size == 99
  })
}

test "a merger's body doesn't withdraw a team, and asking for a dry run records nothing" {
  with_server(() => {
    _ = play_first_round()
    before = test_db.read_rows()
    (route, body, unexpected) = each(
      ("withdrawal", `{"into_team_id":2}`, "body"),
      ("withdrawal", "junk", "body"),
      ("withdrawal?dry_run=true", "", "dry_run"),
      ("merger?dry_run=true", `{"into_team_id":2}`, "dry_run"),
    )

    refusal = secretary().post("/teams/{lions}/{route}", body)
    expect refusal.status() == 400 and refusal.text_at("error").contains(unexpected)
    expect test_db.read_rows() == before
    expect secretary().post("/teams/{lions}/withdrawal", `{}`).status() == 200
  })
}

test "a withdrawal's empty object may have spaces, and an empty query has no parameter" {
  with_server(() => {
    _ = play_first_round()
    expect secretary().post("/teams/{lions}/withdrawal", " \{ \}\n", :text).status() == 200
    expect secretary().post("/teams/{owls}/withdrawal?", "").status() == 200
    for body in [" ", "null", "[]", `""`, `{}{}`] {
      expect secretary().post("/teams/{rams}/withdrawal", body).text_at("code") == "unexpected_body"
    }

    for query in ["dry_run", "dry_run=", "=", "&a=1&a=2", "%ff"] {
      expect secretary().post("/teams/{rams}/withdrawal?{query}", "").text_at("code")
        == "unexpected_query"
    }
  })
}

type Stray = bytes(List<u8>) | value(json.Sample) | field(Text, json.Sample) | parameter(Text, Text)

// Sends it with each kind of departure that has no use for it.
fn send_stray(stray: Stray) -> List<Reply> {
  (withdrawal, merger) = ("/teams/{lions}/withdrawal", "/teams/{lions}/merger")
  match stray {
    :bytes(body) => {
      if body.is_empty()
          or body.filter(byte => byte is not ' ' | '\t' | '\r' | '\n') == `{}`.bytes {
        return []
      }

      [secretary().call_with_bytes("POST", withdrawal, body)]
    }
    :value(sample) => send_stray(:bytes(json.encode(sample.tree()).into_bytes()))
    :field(name, sample) => {
      member = "{json.quote(name)}:{json.encode(sample.tree())}"
      var replies: List<Reply> = [secretary().post(withdrawal, "\{{member}\}")]
      if name != "name" {
        replies.push(secretary().post(merger, "\{\"into_team_id\":2,{member}\}"))
      }

      replies
    }
    :parameter(name, value) => {
      query = "?{name.percent_encode()}={value.percent_encode()}"
      [
        secretary().post(withdrawal + query, ""),
        secretary().post(merger + query, `{"into_team_id":2}`),
      ]
    }
  }
}

test "a departure that's sent anything it doesn't take is refused, and changes nothing" (
  strays: [Stray; 40],
) {
  set_time_limit(120s)
  with_server(() => {
    _ = draw_season(["Lions", "Owls"])
    before = test_db.read_rows()
    for stray in strays {
      for reply in send_stray(stray) { expect reply.status() == 400 }
    }

    expect test_db.read_rows() == before
  })
}

test "when two teams join each other at once, one of them carries on with every player" {
  with_server(() => {
    captains = play_first_round()
    _ = register(captains[0].client, lions, "Kim", 9)
    statuses = simulate(only: [], () => tasks.map_index(3, i => match i {
      0 => merge(owls, lions).status()
      1 => merge(lions, owls).status()
      else => register(captains[1].client, owls, "Lee", 9).status()
    }))

    expect statuses[..2].sorted() == [200, 409] and statuses[2] is 201 | 409
    (host, joiner) = if statuses[0] == 200 { (lions, owls) } else { (owls, lions) }
    expect roster(joiner) == []
    expect roster(host).join(", ") == if statuses[2] == 201 { "1 Lee, 9 Kim" } else { "9 Kim" }
  })
}
