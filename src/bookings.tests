import keys
import tasks
import server/scenarios { Reply }
import server/test_db
import ./samples { a, a_c, a_d, a_to_d, b_a, b_d, d_c, four_teams }
import ./scenes {
  Person, add_fields_and_referees, add_person, book, book_apart, book_between, draw_season,
  enter_ties, names_in, outcome, secretary, shown_fixtures, with_server, withdraw,
}

with scenarios
with Keys, keys.KeyChecks = scenes.fake_keys()

test "the fields come in pages of 100" {
  with_server(() => {
    added = List.filled_by(101, i => "P{i + 1}")
    for name in added { _ = scenes.add_field(name) }

    first = secretary().get("/fields")
    expect names_in(first.json_at("items")) == added[..100]
    expect secretary().get("/fields?after={first.text_at("next")}").body
      == `{"items":[{"id":101,"name":"P101"}]}`
  })
}

fn booked_fixtures(query: Str) -> List<Int> {
  reply = secretary().get("/bookings{query}")
  expect reply.status() == 200
  List.filled_by(reply.int_at("items.size"), i => reply.int_at("items.{i}.id"))
}

test "bookings are listed by kickoff, and can be narrowed to a field and a referee at once" {
  with_server(() => {
    _ = draw_season(a_to_d)
    (north, south) = (scenes.add_field("North"), scenes.add_field("South"))
    (rex, sue) = (add_person("Rex", "referee"), add_person("Sue", "referee"))
    for (fixture, day, field, referee) in [
      (a_d, "2027-03-03", north, rex),
      (b_a, "2027-03-01", north, sue),
      (a_c, "2027-03-02", south, rex),
    ] {
      reply = book_between(fixture, field, referee, "{day}T14:00:00Z", "{day}T16:00:00Z")
      expect reply.status() == 200
    }

    expect booked_fixtures("") == [b_a, a_c, a_d]
    expect booked_fixtures("?field_id={north}&referee_id={rex.id}") == [a_d]
    expect booked_fixtures("?field_id=99") == []
  })
}

test "a field or a referee has one match at a time" {
  with_server(() => {
    captains = draw_season(four_teams)
    (north, south) = (scenes.add_field("North"), scenes.add_field("South"))
    (rex, sue) = (add_person("Rex", "referee"), add_person("Sue", "referee"))
    expect book(1, north, rex, hour: 10).int_at("booking.referee_id") == rex.id
    expect book(2, north, sue, hour: 11).text_at("code") == "field_taken"
    expect book(2, south, rex, hour: 9).text_at("code") == "referee_taken"
    expect book(2, south, captains[0]).text_at("code") == "not_a_referee"
    expect book(2, 99, sue).text_at("code") == "not_a_field"

    // One may start as another ends, and a match may be moved across its own time.
    expect book(2, north, sue, hour: 12).status() == 200
    expect book(1, north, rex, hour: 9).status() == 200

    expect rex.client.get("/bookings?field_id={north}").int_at("items.size") == 2
    own = sue.client.get("/bookings?referee_id={sue.id}")
    expect own.int_at("items.size") == 1 and own.int_at("items.0.id") == 2

    expect secretary().delete("/fixtures/1/booking").status() == 204
    expect book(3, north, rex, hour: 9).status() == 200
  })
}

test "when two matches are booked on a field at once, only one gets it" {
  with_server(() => {
    _ = draw_season(four_teams)
    north = scenes.add_field("North")
    referees = [add_person("Rex", "referee"), add_person("Sue", "referee")]
    statuses = tasks.map_index(2, i => book(i + 1, north, referees[i]).status())
    expect statuses.sorted() == [200, 409]
  })
}

// A scene never pauses a request between its write and its commit, so the test plays the winner.
test "a booking that loses a race is told what was taken" {
  (field, referee, code) = each((0, 1, "field_taken"), (1, 0, "referee_taken"))
  with_server(() => {
    _ = draw_season(four_teams)
    fields = [scenes.add_field("North"), scenes.add_field("South")]
    referees = [add_person("Rex", "referee"), add_person("Sue", "referee")]
    expect book(1, fields[0], referees[0], hour: 8).status() == 200
    (_, loser) = tasks.all(
      () => slowly_extend_first_booking(),
      () => {
        scenarios.wait(100ms)
        book(2, fields[field], referees[referee], hour: 10)
      },
    )

    expect outcome(loser) == "409 {code}"
  })
}

fn slowly_extend_first_booking() {
  with db.Pool = db.new_pool(), db.Db = test_db.of_scene() {
    db.transaction_no_retry(tx => {
      _ = tx.execute_and_count("update fixture set ends_at = ends_at + {1h} where id = 1")
      scenarios.wait(500ms)
    })
  }
}

test "a team has one match at a time" {
  with_server(() => {
    _ = draw_season(a_to_d)
    referees = add_fields_and_referees(6)
    expect outcome(book_apart(referees, b_a, hour: 14)) == "200"
    for fixture in [a_c, b_d] {
      expect outcome(book_apart(referees, fixture, hour: 15)) == "409 team_busy"
    }

    // Every other refusal comes first.
    expect outcome(book(a_c, b_a, referees[a_c - 1], hour: 15)) == "409 field_taken"
    expect outcome(book(a_c, a_c, referees[b_a - 1], hour: 15)) == "409 referee_taken"
    expect outcome(book(a_c, 99, referees[a_c - 1], hour: 15)) == "400 not_a_field"

    expect outcome(book_apart(referees, d_c, hour: 14)) == "200"
    expect outcome(book_apart(referees, a_c, hour: 16)) == "200"
    moved = book_apart(referees, b_a, hour: 13)
    expect outcome(moved) == "200"
    expect outcome(book_apart(referees, b_a, hour: 15)) == "409 team_busy"
    expect secretary().get("/bookings?field_id={b_a}").json_at("items.0") == moved.body
  })
}

test "when two of a team's matches are booked for one time at once, only one gets it" {
  with_server(() => {
    _ = draw_season(a_to_d)
    referees = add_fields_and_referees(6)
    outcomes = simulate(
      only: [],
      () => tasks.map([b_a, a_c], fixture => outcome(book_apart(referees, fixture, hour: 14))),
    )

    expect outcomes.sorted() == ["200", "409 team_busy"]
  })
}

test "a booking lasts 24 hours at most" {
  with_server(() => {
    _ = draw_season(a_to_d)
    referee = add_fields_and_referees(1)[0]
    for (field, ends_at, expected) in [
      (1, "2026-12-06T14:00:00Z", "200"),
      (1, "2026-12-06T15:00:00+01:00", "200"),
      (1, "2027-12-05T16:00:00Z", "400 too_long"),
      (1, "2026-12-06T14:00:01Z", "400 too_long"),
      (1, "2026-12-06T14:00:00.001Z", "400 too_long"),
      (99, "9999-12-31T00:00:00Z", "400 too_long"),
    ] {
      expect outcome(book_between(1, field, referee, "2026-12-05T14:00:00Z", ends_at)) == expected
      expect secretary().get("/bookings").text_at("items.0.booking.ends_at")
        == "2026-12-06T14:00:00.000Z"
    }
  })
}

test "a booking's times are judged before its field, and its field before its referee" {
  with_server(() => {
    captain = draw_season(a_to_d)[0]
    (north, rex) = (scenes.add_field("North"), add_person("Rex", "referee"))
    for field in [north, 99] {
      refusal = book_between(a_d, field, rex, "2027-03-06T10:00:00Z", "2027-03-06T10:00:00Z")
      expect refusal.status() == 400
      expect refusal.body == `{"error":"A booking has to end after it starts."}`
    }

    expect outcome(book(a_d, 99, captain)) == "400 not_a_field"
  })
}

// Tries to book A-C for 50 hours, starting in the future and then in the past.
fn overlong_outcomes() -> List<Text> {
  (north, rex) = (scenes.add_field("North"), add_person("Rex", "referee"))
  ["2027-04", "2027-02"].map(month => {
    outcome(book_between(a_c, north, rex, "{month}-01T10:00:00Z", "{month}-03T12:00:00Z"))
  })
}

test "a leaver's match is refused a booking in the future before its length is judged" {
  with_server(() => {
    _ = draw_season(a_to_d)
    enter_ties([a_d, a_c])
    expect withdraw(a).text_at("ruling.results") == "stand"
    expect overlong_outcomes() == ["409 team_has_left", "400 too_long"]
  })
}

test "booking a voided match gets `voided`, but removing its result gets `team_has_left`" {
  with_server(() => {
    _ = draw_season(a_to_d)
    enter_ties([a_c])
    expect withdraw(a).text_at("ruling.results") == "voided"
    expect overlong_outcomes() == ["409 voided", "409 voided"]
    expect outcome(secretary().delete("/fixtures/{a_c}/result")) == "409 team_has_left"
  })
}

type FixtureNumber = Int where 1 <= it <= 6
type TeamNumber = Int where 1 <= it <= 4
type Hour = Int where 10 <= it <= 14

// Some matches are booked, and then something else happens.
data Turn { bookings: [(FixtureNumber, Hour); 5], event: Event }

type Event =
  | release(FixtureNumber)
  | play_booked_matches
  | withdraw(TeamNumber)
  | merge(TeamNumber, TeamNumber)

// Each team that the match keeps busy for two hours from this one, with each of those hours.
fn busy_hours(fixture: Fixture, hour: Int) -> List<(access.TeamId, Int)> {
  [fixture.home_id, fixture.away_id].flat_map(team => [(team, hour), (team, hour + 1)])
}

fn expect_booked_if_free(referees: [Person], number: FixtureNumber, hour: Hour) {
  before = shown_fixtures()
  fixture = before[number - 1]
  if fixture.state is :voided(_) | :cancelled { return }

  var busy = List<(access.TeamId, Int)>()
  for other in before {
    if other.id != fixture.id and other.booking is some(booking) {
      busy.append(busy_hours(other, booking.starts_at.seconds() / 3600 % 24))
    }
  }

  reply = book_apart(referees, number, hour)
  if busy_hours(fixture, hour).any(wanted => busy.has(wanted)) {
    expect outcome(reply) == "409 team_busy" and shown_fixtures() == before
  } else {
    expect outcome(reply) == "200"
  }
}

test "a booking is taken exactly when both teams are free, whatever has happened" (
  turns: [Turn; 4],
) {
  set_time_limit(120s)
  with_server(() => {
    _ = draw_season(a_to_d)
    referees = add_fields_and_referees(6)
    scenes.move_clock_to(hour: 20)
    for turn in turns {
      for (number, hour) in turn.bookings { expect_booked_if_free(referees, number, hour) }
      match turn.event {
        :release(number) => _ = secretary().delete("/fixtures/{number}/booking")
        :play_booked_matches => play_booked_matches()
        :withdraw(team) => {
          play_booked_matches()
          _ = withdraw(team)
        }
        :merge(joiner, host) => {
          play_booked_matches()
          _ = scenes.merge(joiner, host)
        }
      }
    }
  })
}

fn play_booked_matches() {
  for fixture in shown_fixtures() {
    if fixture.booking is not none and fixture.state is :scheduled {
      expect scenes.enter_result(secretary(), fixture.id.value, 1, 0).status() == 200
    }
  }
}

test "a match that was played or voided still keeps its teams busy" {
  with_server(() => {
    _ = draw_season(a_to_d)
    referees = add_fields_and_referees(6)
    expect outcome(book_apart(referees, b_a, hour: 14)) == "200"
    scenes.move_clock_to(hour: 20)
    play_booked_matches()
    expect outcome(book_apart(referees, b_d, hour: 15)) == "409 team_busy"
    expect withdraw(1).text_at("ruling.results") == "voided"
    expect outcome(book_apart(referees, b_d, hour: 15)) == "409 team_busy"
  })
}
