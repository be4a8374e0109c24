// A season's fixtures, as plain values.
import json { Json }
import ./access { AccountId, FieldId, FixtureId, SeasonId, TeamId }

pub data Booking is Json {
  field_id: FieldId,
  referee_id: AccountId,
  starts_at: Moment,
  ends_at: Moment,
}

pub type Goals = Int where 0 <= it <= 999
pub data Score is Json { home_goals: Goals, away_goals: Goals }

pub type State = scheduled | played(Score)
pub State is Json { tag = :member("type") }

pub data Fixture is Json {
  id: FixtureId,
  season_id: SeasonId,
  round: Int,
  home_id: TeamId,
  away_id: TeamId,
  state: State,
  booking: Booking?,
}

pub fn Fixture.involves(self, team: TeamId) -> Bool { @home_id == team or @away_id == team }
