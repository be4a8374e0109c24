// The secretary calls off a match that won't be played, and puts it back on if a date turns up.
import error
import server/db { Tx }
import server/http
import server/verbs { Verbs }
import ./access { FixtureId, Secretary }
import ./fixture_rows
import ./league { League }
import ./league_rows
import ./schedule { Fixture }

pub fn add_routes(edit router: http.Router<access.Bearer>) {
  router.change("PUT /fixtures/:id/cancellation", set_cancellation)
  router.change("DELETE /fixtures/:id/cancellation", remove_cancellation)
}

fn set_cancellation(secretary: Secretary, edit tx: Tx, id: FixtureId) -> Fixture {
  change_match(secretary, edit tx, id, League.call_off)
}

fn remove_cancellation(secretary: Secretary, edit tx: Tx, id: FixtureId) {
  _ = change_match(secretary, edit tx, id, League.put_back_on)
}

// Either change depends on the rest of the season, but leaves it alone, so only the match is saved.
fn change_match(
  secretary: Secretary,
  edit tx: Tx,
  id: FixtureId,
  change: fn(edit League, Int) -> Fixture fails error.Error,
) -> Fixture {
  var league = league_rows.load(edit tx, fixture_rows.season_of(edit tx, id))
  at = league.fixtures.find_where(fixture => fixture.id == id)
    else panic("a league has all of its season's fixtures")
  before = league.fixtures[at]
  after = change(edit league, at)
  fixture_rows.save(edit tx, access.writable_fixtures(secretary), before, after)
  after
}
