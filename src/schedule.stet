// A season's fixtures, as plain values.
import json { Json }
import ./access { AccountId, FieldId, FixtureId, SeasonId, TeamId }

pub data Booking is Json {
  field_id: FieldId,
  referee_id: AccountId,
  starts_at: Moment,
  ends_at: Moment,
}

pub data Fixture is Json {
  id: FixtureId,
  season_id: SeasonId,
  round: Int,
  home_id: TeamId,
  away_id: TeamId,
  booking: Booking?,
}

pub fn Fixture.involves(self, team: TeamId) -> Bool { @home_id == team or @away_id == team }
