// Referees enter results, and everyone reads the table.
import server/db { Tx }
import server/http
import server/verbs { Verbs }
import ./access { Caller, FixtureId, Reader, SeasonId }
import ./fixture_rows
import ./league_rows
import ./schedule { Fixture, Score }
import ./standings
import ./teams

pub fn add_routes(edit router: http.Router<access.Bearer>) {
  router.change("PUT /fixtures/:id/result", set_result)
  router.change("DELETE /fixtures/:id/result", remove_result)
  router.query("GET /seasons/:id/table", show_table)
}

// This also corrects a result that has been entered.
fn set_result(caller: Caller, edit tx: Tx, id: FixtureId, score: Score) -> Fixture {
  fixture = fixture_rows.find(edit tx, id)
  rows = access.writable_result(caller, id, fixture.booking?.referee_id)
  fixture.check_is_scheduled_or_played()
  played = Fixture { ..fixture, state: :played(score) }
  fixture_rows.save(edit tx, rows, fixture, played)
  played
}

// This is for a result that was entered against the wrong match, which is then still to be played.
fn remove_result(caller: Caller, edit tx: Tx, id: FixtureId) {
  fixture = fixture_rows.find(edit tx, id)
  rows = access.writable_result(caller, id, fixture.booking?.referee_id)
  check_result_is_removable(edit tx, fixture)
  fixture_rows.save(edit tx, rows, fixture, Fixture { ..fixture, state: :scheduled })
}

// Nobody can be scheduled against a team that has left, whatever state the match is in. So that
// refusal comes first, even for a voided or a cancelled match. But every walkover has such a team,
// and is refused as a `walkover`, just as it is when its result is entered.
fn check_result_is_removable(edit tx: Tx, fixture: Fixture) {
  // Removing a result never brings a cancelled match back.
  claim if succeeds { fixture.state is not :cancelled }

  if fixture.state is not :walkover(_) { teams.check_both_are_active(edit tx, fixture) }
  fixture.check_is_scheduled_or_played()
}

fn show_table(_: Reader, edit tx: Tx, id: SeasonId) -> List<standings.Line> {
  league_rows.load(edit tx, id).standings()
}
