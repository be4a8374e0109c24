// A season's fixtures, as plain values.
import json { Json }
import sql { Row }
import ./access { FixtureId, SeasonId, TeamId }

pub data Fixture is Json, Row {
  id: FixtureId,
  season_id: SeasonId,
  round: Int,
  home_id: TeamId,
  away_id: TeamId,
}

pub fn Fixture.involves(self, team: TeamId) -> Bool { @home_id == team or @away_id == team }
