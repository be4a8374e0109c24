// No route should be able to break these rules, so the tests send statements of their own.
import error
import json
import keys
import sql
import tasks
import server/scenarios
import server/test_db
import ./samples { four_teams }
import ./scenes {
  add_field, add_person, book, draw_season, enter_result, make_draw, open_season, register,
  secretary, with_server, withdraw,
}

with scenarios
with Keys, keys.KeyChecks = scenes.fake_keys()

fn expect_refused_by(rule: Str, statement: sql.Statement) {
  with db.Pool = db.new_pool(), db.Db = test_db.of_scene() {
    db.transaction(tx => tx.execute(statement)) catch error.Error(e) {
      expect e.operator_message().contains(rule)
      return
    }
  }

  panic("the database accepted it")
}

test "the database refuses a write that would break a rule" {
  with_server(() => {
    // The fixtures are 1v4 3v2, 2v1 4v3 and 1v3 2v4.
    _ = draw_season(four_teams)
    _ = enter_result(secretary(), 1, 2, 0)
    for shirt in [1, 2] { _ = register(secretary(), 1, "Kim", shirt) }
    (north, south) = (add_field("North"), add_field("South"))
    _ = book(3, north, add_person("Rex", "referee"))
    _ = book(4, south, add_person("Sue", "referee"))

    expect_refused_by("not_against_itself", "update fixture set away_id = home_id where id = 2")
    expect_refused_by("once_in_a_round", "update fixture set away_id = 1 where id = 2")
    expect_refused_by("shirt_is_unique", "update player set shirt = 1")
    expect_refused_by("field_is_booked_once", "update fixture set field_id = 1 where id = 4")
    expect_refused_by("referee_is_booked_once", "update fixture set referee_id = 6 where id = 4")
    expect_refused_by(
      "cancelled_holds_nothing",
      "update fixture set status = 'cancelled' where id = 3",
    )

    rule = "fixture_agrees_with_departures"
    expect_refused_by(rule, "update team set status = 'withdrawn', results = 'stand' where id = 4")
    expect_refused_by(rule, "update fixture set status = 'voided' where id = 1")
    _ = withdraw(4)
    expect_refused_by(rule, "update fixture set status = 'played' where id = 1")
    expect_refused_by(rule, "update fixture set status = 'scheduled' where id = 4")
    expect_refused_by("leaving_is_final", "update team set results = 'stand' where id = 4")
    for fixture in [3, 5] { _ = enter_result(secretary(), fixture, 1, 1) }
    expect_refused_by(rule, "update team set status = 'withdrawn', results = 'voided' where id = 1")
  })
}

test "the database refuses to rewrite a departure, or to let one lose a score or a player" {
  with_server(() => {
    captains = open_season(four_teams)
    _ = register(captains[1].client, 2, "Kim", 9)

    // Nothing has been drawn, so no rule about fixtures stands in the way of these.
    expect_refused_by(
      "merger_leaves_no_player",
      "update team set status = 'merged', results = 'voided', merged_into_id = 1 where id = 2",
    )
    expect scenes.merge(2, 1).status() == 200
    expect_refused_by("merger_leaves_no_player", "update player set team_id = 2")
    expect_refused_by("leaving_is_final", "update team set results = 'stand' where id = 2")
    expect_refused_by("leaving_is_final", "update team set merged_into_id = 3 where id = 2")
    expect_refused_by(
      "leaving_is_final",
      "update team set status = 'active', results = null, merged_into_id = null where id = 2",
    )

    _ = make_draw(legs: 2)
    expect scenes.rounds()[0] == "4v3 bye:1"
    _ = enter_result(secretary(), 1, 2, 0)
    expect withdraw(4).text_at("ruling.results") == "voided"
    expect_refused_by("voided_keeps_its_score", "update fixture set home_goals = 0 where id = 1")
  })
}

test "the database refuses a walkover that's wrongly held, or that holds a booking" {
  with_server(() => {
    // The fixtures are 1v4 3v2, 2v1 4v3 and 1v3 2v4. The Pumas are awarded the fifth.
    _ = draw_season(four_teams)
    _ = scenes.choose_walkovers(secretary(), 3)
    for fixture in 1..=4 { _ = enter_result(secretary(), fixture, 1, 1) }
    expect withdraw(1).contains("walkover_awarded") and add_field("North") == 1

    rule = "walkover_is_rightly_held"
    expect_refused_by(rule, "update fixture set home_goals = 3, away_goals = 0 where id = 5")
    expect_refused_by(rule, "update fixture set status = 'walkover', home_goals = 0 where id = 2")
    expect_refused_by(rule, "update team set status = 'withdrawn', results = 'stand' where id = 3")
    expect_refused_by("walkover_is_won_to_nil", "update fixture set home_goals = 1 where id = 5")
    expect_refused_by(
      "walkover_holds_nothing",
      """
        update fixture
        set field_id = 1, referee_id = 1, starts_at = '2027-03-06', ends_at = '2027-03-07'
        where id = 5
        """,
    )
  })
}

test "results, bookings and tokens outlast a kill, and six days with no server" {
  with_server(() => {
    _ = samples.play_first_round()
    rex = add_person("Rex", "referee")
    expect book(4, add_field("North"), rex).status() == 200
    before = secretary().get("/seasons/1/rounds").body

    scenarios.kill()
    scenarios.wait(scenarios.day * 6)
    scenarios.start([])
    expect rex.client.get("/seasons/1/rounds").body == before
    expect enter_result(rex.client, 4, 0, 0).status() == 200
  })
}

// ## Upgrades

test "a season that was stored before there were walkovers has none, and keeps its rules" {
  stored: [sql.Statement] = [
    """
      insert into season (name, name_key, percent_to_stand, win_points, draw_points)
      values ('Spring', 'spring', 50, 3, 1)
      """,
    """
      insert into team (season_id, name, name_key, captain_id, status, results) values
        (1, 'A', 'a', 1, 'withdrawn', 'stand'),
        (1, 'B', 'b', 1, 'active', null),
        (1, 'C', 'c', 1, 'active', null)
      """,
    """
      insert into fixture (season_id, round, home_id, away_id, status, home_goals, away_goals) values
        (1, 1, 1, 2, 'played', 1, 1),
        (1, 2, 3, 1, 'cancelled', null, null),
        (1, 3, 2, 3, 'scheduled', null, null)
      """,
  ]

  scenes.with_upgraded_server(:before_add_walkover_goals, stored, () => {
    expect scenes.choose_walkovers(secretary(), 3).text_at("code") == "rules_are_fixed"
    report = withdraw(2)
    expect report.text_at("ruling.results") == "stand" and scenes.rounds()[2] == "bye:3"
    expect not report.contains("walkover") and not secretary().get("/seasons").contains("walkover")
  })
}

test "bookings that were stored stay, even if they overlap or last a year" {
  stored: [sql.Statement] = [
    """
      insert into season (name, name_key, percent_to_stand, win_points, draw_points)
      values ('Spring', 'spring', 100, 3, 1)
      """,
    """
      insert into team (season_id, name, name_key, captain_id)
      select 1, name, name, 1 from unnest(array['a', 'b', 'c']) name
      """,
    "insert into field (name, name_key) select name, name from team",
    "insert into account (name, role) select name, 'referee' from team",
    """
      insert into fixture (season_id, round, home_id, away_id, field_id, referee_id, starts_at, ends_at)
      values
        (1, 1, 1, 2, 1, 2, '2026-12-05T14:00Z', '2027-12-05T16:00Z'),
        (1, 2, 3, 1, 2, 3, '2027-03-06T10:00Z', '2028-03-06T12:00Z'),
        (1, 3, 2, 3, 3, 4, '2027-03-06T10:00Z', '2027-03-06T12:00Z')
      """,
  ]

  scenes.with_upgraded_server(:before_drop_unseen_from_name_keys, stored, () => {
    before = secretary().get("/bookings")
    expect List.filled_by(3, i => before.text_at("items.{i}.booking.ends_at"))
      == ["2027-12-05T16:00:00.000Z", "2028-03-06T12:00:00.000Z", "2027-03-06T12:00:00.000Z"]
    expect enter_result(secretary(), 1, 1, 0).status() == 200

    // The first match is voided and keeps its booking, and the second is cancelled.
    report = withdraw(1)
    expect report.text_at("ruling.results") == "voided" and report.int_at("released.size") == 1
    released = before.json_at("items.1.booking")
    expect report.json_at("released.0.booking") == released
    expect secretary().get("/teams/3/changes").body.contains(released)

    after = secretary().get("/bookings")
    expect after.json_at("items.0.booking") == before.json_at("items.0.booking")
    expect after.json_at("items.1") == before.json_at("items.2")
  })
}

test "the first secretary has no stored token, even if one was once handed out" {
  stored: [sql.Statement] = ["update account set token_hash = sha256('old')"]
  scenes.with_upgraded_server(:before_one_token_each, stored, () => {
    expect test_db.rows("select id from account where token_hash is not null").is_empty()
    expect_refused_by("one_token_each", "update account set token_hash = sha256('new')")
  })
}

test "a name that was stored with an unusual space is still taken, and its twins are kept" {
  stored: [sql.Statement] = [
    """
      insert into field (name, name_key) select name, name
      from unnest(array['a\u{a0}b', 'a b', 'c\u{a0} d', 'c\u{3000}d']) name
      """,
    """
      insert into season (name, name_key, percent_to_stand, win_points, draw_points)
      select name, name_key, 50, 3, 1 from field
      """,
  ]

  scenes.with_upgraded_server(:before_respace_name_keys, stored, () => {
    for path in ["/fields", "/seasons"] {
      for name in ["a\u{a0}b", "c\u{3000}d"] {
        body = json.object().put("name", name).finish()
        expect secretary().post(path, body).text_at("code") == "name_taken"
      }

      expect secretary().get(path).int_at("items.size") == 4
    }
  })
}

// ## The health check

// A monitor has no token, and only waits a few seconds.
fn health() -> Int {
  scenarios.anonymous().with_timeout(4s).get("/healthz").status()
}

test "the health check fails while the database is down" {
  with_server(() => {
    expect health() == 200
    scenarios.set_peer("sql", :down)
    scenarios.wait(5s)
    expect health() == 503
    scenarios.set_peer("sql", :ok)
    scenarios.wait(10s)
    expect health() == 200
  })
}

test "the health check follows the database, however it's lost and for however long" {
  fault: scenarios.PeerResponse = each(:down, :stall, :drop, :slow(1m))
  with_server(() => {
    for checks in [1, 12] {
      // Several connections are open when it's lost.
      expect tasks.map_index(8, _ => secretary().get("/accounts").status()).all(got => got == 200)
      scenarios.set_peer("sql", fault)
      for _ in 0..checks {
        scenarios.wait(5s)
        expect health() == 503
      }

      scenarios.set_peer("sql", :ok)
      scenarios.wait(10s)
      expect health() == 200 and secretary().get("/seasons").status() == 200
    }
  })
}
