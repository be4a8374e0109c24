// These tests find each route by themselves, including any that's added later.
import server/access_test { Customer }
import server/request_search
import server/scenarios
import server/test_db
import ./scenes {
  add_field, add_person, add_season, book, enter_result, enter_team, make_draw, merge, register,
  secretary, with_server, withdraw,
}

with scenarios
with Keys, keys.KeyChecks = scenes.fake_keys()

// A season in which one team has withdrawn, and another has merged.
fn set_up_season(name: Str) -> Customer {
  (captain, rival) =
    (add_person("{name} captain", "captain"), add_person("{name} rival", "captain"))
  (referee, spare) =
    (add_person("{name} referee", "referee"), add_person("{name} spare", "referee"))
  season = add_season(name)
  own = enter_team(season, "{name} own", captain).int_at("id")
  others = List.filled_by(4, i => enter_team(season, "{name} {i}", rival).int_at("id"))
  _ = register(captain.client, own, "{name} kim", 9)
  for team in others[..2] { _ = register(rival.client, team, "{name} lee", 9) }

  drawn = make_draw(season)
  (first, second) = (drawn.int_at("0.fixtures.1.id"), drawn.int_at("1.fixtures.0.id"))
  rained_off = drawn.int_at("2.fixtures.0.id")
  expect scenes.call_off(rained_off).status() == 200
  expect scenes.put_back_on(rained_off).status() == 204
  expect scenes.call_off(rained_off).status() == 200
  field = add_field(name)
  scenes.move_clock_to(hour: 14)
  _ = book(first, field, spare, hour: 10)
  _ = book(second, field, referee, hour: 12)
  _ = enter_result(spare.client, first, 1, 0)
  _ = enter_result(referee.client, second, 0, 1)
  _ = referee.client.delete("/fixtures/{second}/result")
  _ = enter_result(referee.client, second, 1, 0)
  expect withdraw(others[3]).status() == 200
  expect merge(others[1], others[0]).status() == 200

  // That season's rules are now fixed, so this is the one whose walkovers can still change.
  next = add_season("{name} next")
  expect secretary().delete("/seasons/{next}/walkovers").status() == 204
  expect scenes.choose_walkovers(secretary(), 3, next).status() == 200

  both = [captain.client, referee.client]
  Customer {
    people: both,
    staff: [secretary()],
    staff_only: [
      "/accounts/*",
      "POST /seasons/*",
      "/seasons/:id/walkovers",
      "POST /fields",
      "/fixtures/:id/booking",
      "/fixtures/:id/cancellation",
      "/teams/:id/captain",
      "/teams/:id/withdrawal",
      "/teams/:id/merger",
    ],
    never_changes: [
      (both, "select * from season"),
      (both, "select * from team"),
      (both, "select * from notice"),
      ([captain.client], "select * from fixture"),
      ([captain.client], "select * from player where team_id <> {own}"),
      ([referee.client], "select * from player"),
      ([referee.client], "select * from fixture where id <> {second}"),
    ],
  }
}

test "captains and referees change only what's theirs" {
  set_time_limit(5m)
  access_test.run(with_server, set_up_season, [:shared("GET /*")], read_rows: test_db.rows)
}

// The search sends its requests as `people`, and most routes only let the secretary through.
fn set_up_with_secretary(name: Str) -> Customer {
  Customer { people: [secretary()] + set_up_season(name).people }
}

test "no run of requests breaks a rule or gets a 500" (seed: request_search.Seed) {
  set_time_limit(5m)
  request_search.run(with_server, seed, set_up_with_secretary)
}
