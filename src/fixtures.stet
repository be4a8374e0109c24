// The secretary draws a season's fixtures, and everyone reads them round by round.
import error
import json { Json }
import sql { Row }
import server/db { Tx }
import server/http { Created }
import server/verbs { Verbs }
import ./access { Reader, SeasonId, Secretary, TeamId }
import ./draw { Legs }
import ./fixture_rows
import ./schedule { Fixture }
import ./seasons
import ./teams { Team }

pub fn add_routes(edit router: http.Router<access.Bearer>) {
  router.change("POST /seasons/:id/rounds", draw_rounds)
  router.query("GET /seasons/:id/rounds", list_rounds)
}

// Byes aren't stored. A team has one whenever it has no match, so it can never have both.
data Round is Json { round: Int, fixtures: List<Fixture>, byes: List<TeamId> }

fn by_round(entered: [Team], fixtures: [Fixture]) -> List<Round> {
  fixtures.chunks_by(fixture => fixture.round).map(chunk => {
    idle = entered.filter(
      team => team.is_active() and not chunk.any(fixture => fixture.occupies(team.id))
    )
    Round { round: chunk[0].round, fixtures: copy chunk, byes: idle.map(team => team.id) }
  })
}

fn list_rounds(_: Reader, edit tx: Tx, id: SeasonId) -> List<Round> {
  entered = teams.in_season(edit tx, seasons.find(edit tx, id).id)
  by_round(entered, fixture_rows.in_season(edit tx, id))
}

data NewDraw is Json { legs: Legs }
data NewFixture is Row { season_id: SeasonId, round: Int, home_id: TeamId, away_id: TeamId }

fn draw_rounds(
  secretary: Secretary,
  edit tx: Tx,
  id: SeasonId,
  new: NewDraw,
) -> Created<List<Round>> {
  seasons.check_is_not_drawn(edit tx, seasons.find(edit tx, id).id)
  entered = teams.in_season(edit tx, id).filter(team => team.is_active())
  if entered.size < 2 {
    fail error.conflict("A draw needs two teams.", code: "too_few_teams")
  }

  drawn = draw.round_robin(entered.size, new.legs).map(pairing => NewFixture {
    season_id: id,
    round: pairing.round,
    home_id: entered[pairing.home].id,
    away_id: entered[pairing.away].id,
  })

  _ = tx.insert_all(access.writable_fixtures(secretary), drawn)
  Created(by_round(entered, fixture_rows.in_season(edit tx, id)))
}
