// The secretary calls off a match that won't be played, and puts it back on if a date turns up.
import server/db { Tx }
import server/http
import server/verbs { Verbs }
import ./access { FixtureId, Secretary }
import ./fixture_rows
import ./league { League }
import ./schedule { Fixture }
import ./seasons
import ./teams

pub fn add_routes(edit router: http.Router<access.Bearer>) {
  router.change("PUT /fixtures/:id/cancellation", set_cancellation)
  router.change("DELETE /fixtures/:id/cancellation", remove_cancellation)
}

fn set_cancellation(secretary: Secretary, edit tx: Tx, id: FixtureId) -> Fixture {
  fixture = fixture_rows.find(edit tx, id)
  var league = load_league(edit tx, fixture)
  off = league.call_off(index_in(league, fixture))
  fixture_rows.save(edit tx, access.writable_fixtures(secretary), fixture, off)
  off
}

fn remove_cancellation(secretary: Secretary, edit tx: Tx, id: FixtureId) {
  fixture = fixture_rows.find(edit tx, id)
  var league = load_league(edit tx, fixture)
  back_on = league.put_back_on(index_in(league, fixture))
  fixture_rows.save(edit tx, access.writable_fixtures(secretary), fixture, back_on)
}

fn load_league(edit tx: Tx, fixture: Fixture) -> League {
  League {
    season: seasons.find(edit tx, fixture.season_id),
    teams: teams.in_season(edit tx, fixture.season_id),
    fixtures: fixture_rows.in_season(edit tx, fixture.season_id),
  }
}

fn index_in(league: League, fixture: Fixture) -> Int {
  league.fixtures.find(fixture) else panic("a league has all of its season's fixtures")
}
