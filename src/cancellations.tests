import keys
import tasks
import server/scenarios
import ./samples { a, a_c, a_d, a_to_e, b, b_a, c, c_b, d, d_c, tie_first_round }
import ./scenes {
  add_field, add_person, book, call_off, change_types, choose_walkovers, enter_result, fixture_json,
  make_draw, merge, open_season, outcome, put_back_on, rounds, secretary, with_server, withdraw,
}

with scenarios
with Keys, keys.KeyChecks = scenes.fake_keys()

const b_a_is_off: Str =
  `{"id":3,"season_id":1,"round":2,"home_id":2,"away_id":1,"state":{"type":"cancelled"}}`

fn shown_table() -> Text { secretary().get("/seasons/1/table").body }

test "a match that's called off gives up its booking, and leaves both teams a bye" {
  with_server(() => {
    _ = tie_first_round()
    (north, rex) = (add_field("North"), add_person("Rex", "referee"))
    expect book(b_a, north, rex).status() == 200
    before = shown_table()

    for _ in 0..2 {
      reply = call_off(b_a)
      expect reply.status() == 200 and reply.body == b_a_is_off
    }

    expect rounds() == ["1v4 3v2", "4v3 bye:1 bye:2", "1v3 2v4"] and shown_table() == before
    for team in [a, b] { expect secretary().get("/teams/{team}/changes").body == "[]" }
    expect book(d_c, north, rex).status() == 200
  })
}

test "a called-off match takes no result or booking, and removing either doesn't bring it back" {
  with_server(() => {
    _ = tie_first_round()
    expect call_off(b_a).status() == 200
    expect outcome(enter_result(secretary(), b_a, 2, 0)) == "409 cancelled"
    expect outcome(book(b_a, add_field("North"), add_person("Rex", "referee"))) == "409 cancelled"
    expect outcome(secretary().delete("/fixtures/{b_a}/result")) == "409 cancelled"
    expect secretary().delete("/fixtures/{b_a}/booking").status() == 204
    expect fixture_json(b_a) == b_a_is_off
  })
}

test "a match that has a result can be called off once that's removed" {
  with_server(() => {
    _ = tie_first_round()
    expect outcome(call_off(a_d)) == "409 has_result"
    expect put_back_on(a_d).status() == 204
    expect fixture_json(a_d).contains(`{"type":"played","home_goals":1,"away_goals":1}`)

    expect secretary().delete("/fixtures/{a_d}/result").status() == 204
    expect call_off(a_d).status() == 200 and rounds()[0] == "3v2 bye:1 bye:4"
  })
}

test "a voided match or a walkover is refused, and one that a departure cancelled is returned" {
  with_server(() => {
    _ = tie_first_round()
    expect choose_walkovers(secretary(), 3).status() == 200
    expect enter_result(secretary(), b_a, 1, 1).status() == 200
    expect withdraw(a).text_at("ruling.results") == "stand"
    expect outcome(call_off(a_c)) == "409 walkover"
    expect outcome(call_off(b_a)) == "409 has_result"
    expect put_back_on(a_c).status() == 204 and fixture_json(a_c).contains("walkover")

    expect withdraw(c).text_at("ruling.results") == "voided"
    expect outcome(call_off(c_b)) == "409 voided"
    expect put_back_on(c_b).status() == 204 and fixture_json(c_b).contains("voided")
    before = fixture_json(d_c)
    expect call_off(d_c).body == before and before.contains("cancelled")
    expect outcome(secretary().delete("/fixtures/{d_c}/result")) == "409 team_has_left"
  })
}

test "only the secretary calls a match off, or puts it back on" {
  with_server(() => {
    (captain, rex) = (tie_first_round()[0], add_person("Rex", "referee"))
    booked = book(b_a, add_field("North"), rex).body
    for person in [captain, rex] { expect call_off(b_a, by: person.client).status() == 403 }
    for person in [captain, rex] { expect put_back_on(b_a, by: person.client).status() == 403 }
    expect call_off(99).status() == 404 and put_back_on(99).status() == 404
    expect fixture_json(b_a) == booked
  })
}

test "a match that kicked off and was called off holds up no withdrawal, and counts as unplayed" {
  with_server(() => {
    _ = tie_first_round()
    expect book(b_a, add_field("North"), add_person("Rex", "referee")).status() == 200
    scenes.move_clock_to(hour: 20)
    expect outcome(withdraw(a)) == "409 result_outstanding"
    expect call_off(b_a).body == b_a_is_off

    report = withdraw(a)
    expect report.json_at("ruling") == `{"played":1,"matches":3,"results":"voided"}`
    expect report.json_at("released") == "[]"
    expect report.json_at("teams.2.changes.0")
      == `{"type":"bye","fixture_id":5,"round":3,"opponent_id":1}`
    expect not report.contains(`"fixture_id":3`) and fixture_json(b_a) == b_a_is_off
  })
}

test "a joining team's called-off match isn't handed over, even if its host has the round free" {
  with_server(() => {
    _ = tie_first_round()
    for fixture in [b_a, d_c] { expect call_off(fixture).status() == 200 }
    expect not change_types(merge(a, d)).any(told => told.contains("fixture_taken_over"))
    expect fixture_json(b_a) == b_a_is_off and rounds()[1] == "bye:2 bye:3 bye:4"
  })
}

// ## Putting a match back on

test "a match that's put back on is in its round with no booking, and can be played" {
  with_server(() => {
    _ = tie_first_round()
    (north, rex) = (add_field("North"), add_person("Rex", "referee"))
    expect book(b_a, north, rex).status() == 200 and call_off(b_a).status() == 200
    (booked, before) = (book(d_c, north, rex).body, shown_table())

    for fixture in [b_a, b_a, d_c] { expect put_back_on(fixture).status() == 204 }
    expect fixture_json(b_a) == b_a_is_off.replace("cancelled", "scheduled")
      and fixture_json(d_c) == booked
    expect rounds()[1] == "2v1 4v3" and shown_table() == before
    for team in [a, b] { expect secretary().get("/teams/{team}/changes").body == "[]" }

    expect enter_result(secretary(), b_a, 2, 0).status() == 200
    expect scenes.table_lines()[0] == "1 B 4"
    expect secretary().get("/seasons/1/table").int_at("0.played") == 2
  })
}

test "a match isn't put back on once a team has left, whoever cancelled it" {
  with_server(() => {
    _ = tie_first_round()
    if each(false, true) { expect call_off(b_a).status() == 200 }
    leaver = each(a, b)
    report = if each(false, true) { merge(leaver, c) } else { withdraw(leaver) }
    expect report.status() == 200
    expect outcome(put_back_on(b_a)) == "409 team_has_left"
    expect fixture_json(b_a) == b_a_is_off
  })
}

test "a match isn't put back on while a merged side has another in its round" {
  with_server(() => {
    _ = tie_first_round()
    host = each(a, b)
    expect call_off(b_a).status() == 200 and merge(d, host).status() == 200
    expect rounds()[1] == "{host}v3 bye:{a + b - host}"
    if each(false, true) {
      expect enter_result(secretary(), d_c, 1, 1).status() == 200
      expect outcome(put_back_on(b_a)) == "409 round_taken"
      expect secretary().delete("/fixtures/{d_c}/result").status() == 204
    }

    expect outcome(put_back_on(b_a)) == "409 round_taken"
    expect fixture_json(b_a) == b_a_is_off

    expect call_off(d_c).status() == 200 and put_back_on(b_a).status() == 204
    expect outcome(put_back_on(d_c)) == "409 round_taken"
    expect rounds()[1] == "2v1 bye:3"
  })
}

// ## Seasons with walkovers

test "with walkovers, no match is called off while that would leave a third team with more" {
  with_server(() => {
    _ = tie_first_round()
    expect choose_walkovers(secretary(), 3).status() == 200
    booked = book(b_a, add_field("North"), add_person("Rex", "referee")).body
    for team in [c, d] {
      expect outcome(call_off(b_a)) == "409 unequal_matches"
      expect fixture_json(b_a) == booked and withdraw(team).status() == 200
    }

    expect call_off(b_a).body == b_a_is_off
  })
}

test "a season can't choose walkovers while a match is called off, even with all of its round" {
  with_server(() => {
    _ = tie_first_round()
    for fixture in [b_a, d_c] {
      expect call_off(fixture).status() == 200
      expect outcome(choose_walkovers(secretary(), 3)) == "409 unequal_matches"
    }

    expect secretary().delete("/seasons/1/walkovers").status() == 204
    expect choose_walkovers(secretary(), 3, scenes.add_season("Fall")).status() == 200
    for fixture in [b_a, d_c] { expect put_back_on(fixture).status() == 204 }
    expect choose_walkovers(secretary(), 3).status() == 200
  })
}

test "a draw of two can choose walkovers, and its called-off match is never awarded" {
  with_server(() => {
    _ = open_season(["A", "B", "C"])
    expect withdraw(c).status() == 200
    expect make_draw(legs: 2).status() == 201
    expect enter_result(secretary(), 1, 1, 1).status() == 200 and call_off(2).status() == 200

    expect choose_walkovers(secretary(), 3).status() == 200
    expect withdraw(a).text_at("ruling.results") == "stand" and rounds() == ["1v2", "bye:2"]
  })
}

// `League.call_off` and `seasons.check_matches_are_equal` each have the rule, and have to agree.
test "walkovers and a called-off match clash exactly if a third team is in, whichever is first" {
  (team_count, has_leaver, is_off_first) = (each(3..=5), each(false, true), each(false, true))
  with_server(() => {
    _ = open_season(a_to_e[..team_count])
    if has_leaver { expect withdraw(team_count).status() == 200 }
    expect make_draw().status() == 201

    (first, second) = if is_off_first {
      (call_off(1), choose_walkovers(secretary(), 3))
    } else {
      (choose_walkovers(secretary(), 3), call_off(1))
    }

    are_last_two = team_count == 3 and has_leaver
    expect outcome(first) == "200"
    expect outcome(second) == if are_last_two { "200" } else { "409 unequal_matches" }
  })
}

test "if a match is called off as its season chooses walkovers, one of the two is refused" {
  with_server(() => {
    _ = tie_first_round()
    statuses = simulate(only: [], () => tasks.map_index(2, i => {
      if i == 0 { call_off(b_a).status() } else { choose_walkovers(secretary(), 3).status() }
    }))

    expect statuses.sorted() == [200, 409]
    expect (fixture_json(b_a) == b_a_is_off) == (statuses[0] == 200)
    expect secretary().get("/seasons").contains("walkover_goals") == (statuses[1] == 200)
  })
}
