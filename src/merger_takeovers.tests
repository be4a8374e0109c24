// The matches that a merged side takes over in a season without walkovers, and their bookings.
import keys
import server/scenarios { Reply }
import ./samples { five_teams, lions, owls, play_first_round, pumas, rams, seals }
import ./scenes {
  Person, add_field, add_fields_and_referees, add_person, book, book_apart, draw_season,
  enter_result, merge, register, rounds, secretary, table_lines, with_server, withdraw,
}

with scenarios
with Keys, keys.KeyChecks = scenes.fake_keys()

test "one team folds, and two others merge" {
  with_server(() => {
    captains = draw_season(["Lions", "Owls", "Pumas", "Rams", "Seals", "Toads"])
    expect rounds() == ["1v6 5v2 4v3", "2v1 3v5 6v4", "1v3 2v6 5v4", "4v1 3v2 6v5", "1v5 2v4 3v6"]
    for fixture in 1..=6 { _ = enter_result(secretary(), fixture, 1, 0) }
    _ = register(captains[3].client, rams, "Kim", 9)
    (north, rex) = (add_field("North"), add_person("Rex", "referee"))
    _ = book(10, north, rex, hour: 10)
    _ = book(14, north, rex, hour: 12)

    expect withdraw(6).text_at("ruling.results") == "voided"
    report = merge(rams, pumas, name: "Pumas & Rams")
    expect report.json_at("ruling") == `{"played":2,"matches":5,"results":"voided"}`

    // The Pumas had a bye in the last round, so they take over that match and its booking.
    expect rounds()[2..] == ["1v3 bye:2 bye:5", "3v2 bye:1 bye:5", "1v5 2v3"]
    expect report.int_at("released.size") == 1 and report.int_at("released.0.fixture_id") == 10
    expect rex.client.get("/bookings").int_at("items.0.away_id") == pumas
    expect table_lines() == ["1 Pumas & Rams 3", "2 Owls 3", "2 Seals 3", "4 Lions 0"]
    expect scenes.change_types(report) == [
      "Lions: bye standing_changed",
      "Owls: opponent_changed",
      "Pumas & Rams: renamed joined_by result_voided fixture_taken_over player_moved standing_changed",
      "Rams: merged_into result_voided fixture_cancelled fixture_cancelled fixture_handed_over"
        + " player_moved standing_changed",
      "Seals: bye",
      "Toads:",
    ]
  })
}

test "the two teams' own match becomes a bye" {
  with_server(() => {
    _ = play_first_round()
    expect scenes.change_types(merge(owls, lions))[0] == "Lions: joined_by bye"
    expect rounds()[1..] == ["4v3 bye:1", "1v3 bye:4"]
  })
}

// The Lions have taken over the Seals' match against the Owls, and all three are told of that.
fn expect_told_of_takeover(report: Reply, released: Text?) {
  ending = released.map(booking => `,"released":` + booking) else ""
  for (team, kind, opponent) in [
    (lions, "fixture_taken_over", owls),
    (owls, "opponent_changed", lions),
    (seals, "fixture_handed_over", owls),
  ] {
    told = report.json_at("teams.{team - 1}.changes")
    expect told.contains(
      "\"{kind}\",\"fixture_id\":1,\"round\":1,\"opponent_id\":{opponent}{ending}\}"
    )
    expect secretary().get("/teams/{team}/changes").json_at("0.changes") == told
  }
}

test "a match that's taken over loses a booking that overlaps one of the merged side's own" {
  with_server(() => {
    _ = draw_season(five_teams)
    referees = add_fields_and_referees(10)
    own = book_apart(referees, 5, hour: 10).json_at("booking")
    overlapping = book_apart(referees, 1, hour: each(11, 10, 9)).json_at("booking")

    report = merge(seals, lions)
    shown = secretary().get("/seasons/1/rounds")
    expect shown.json_at("0.fixtures.0")
      == `{"id":1,"season_id":1,"round":1,"home_id":1,"away_id":2,"state":{"type":"scheduled"}}`
    expect shown.json_at("2.fixtures.0.booking") == own
    expect report.int_at("released.size") == 1 and report.int_at("released.0.fixture_id") == 1
    expect report.json_at("released.0.booking") == overlapping
    expect_told_of_takeover(report, released: overlapping)

    // The field and the referee are free, but the overlap can't be put back.
    expect secretary().put("/fixtures/1/booking", overlapping).text_at("code") == "team_busy"
    expect secretary().put("/fixtures/10/booking", overlapping).status() == 200
  })
}

// Books a match at just the time of another of a team's, which an earlier version allowed. Returns
// the booking's JSON.
fn store_overlap(referees: [Person], fixture: Int, with_fixture: Int) -> Text {
  field = book_apart(referees, fixture, hour: 20).int_at("booking.field_id")
  scenes.store("""
    update fixture
    set (starts_at, ends_at) = (select starts_at, ends_at from fixture where id = {with_fixture})
    where id = {fixture}
    """)

  secretary().get("/bookings?field_id={field}").json_at("items.0.booking")
}

test "a match that's taken over keeps a booking that only touches those the merged side keeps" {
  with_server(() => {
    _ = draw_season(five_teams)
    referees = add_fields_and_referees(10)
    expect book_apart(referees, 5, hour: 10).status() == 200
    touching = book_apart(referees, 1, hour: each(12, 8)).json_at("booking")
    called_off = store_overlap(referees, 9, with_fixture: 1)

    report = merge(seals, lions)
    expect rounds()[0] == "1v2 4v3" and rounds()[4] == "2v4 bye:1 bye:3"
    expect secretary().get("/seasons/1/rounds").json_at("0.fixtures.0.booking") == touching
    expect report.int_at("released.size") == 1 and report.int_at("released.0.fixture_id") == 9
    expect report.json_at("released.0.booking") == called_off
    expect_told_of_takeover(report, released: none)
  })
}
