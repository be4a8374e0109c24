// A season's fixtures, as plain values.
import error
import json { Json }
import ./access { AccountId, FieldId, FixtureId, SeasonId, TeamId }

pub data Booking is Json {
  field_id: FieldId,
  referee_id: AccountId,
  starts_at: Moment,
  ends_at: Moment,
}

// One booking may start as another ends.
pub fn Booking.overlaps(self, other: Booking) -> Bool {
  @starts_at < other.ends_at and other.starts_at < @ends_at
}

pub type Goals = Int where 0 <= it <= 999
pub data Score is Json { home_goals: Goals, away_goals: Goals }

// A voided match keeps its score for the record, but doesn't count in the table. A walkover's
// score counts there, but it's an award and not a result.
pub type State = scheduled | played(Score) | voided(Score) | cancelled | walkover(Score)
pub State is Json { tag = :member("type") }

pub data Fixture is Json {
  id: FixtureId,
  season_id: SeasonId,
  round: Int,
  home_id: TeamId,
  away_id: TeamId,
  state: State,
  booking: Booking?,
}

pub fn Fixture.involves(self, team: TeamId) -> Bool { @home_id == team or @away_id == team }

pub fn Fixture.opponent_of(self, team: TeamId) -> TeamId {
  require @involves(team)

  if @home_id == team { @away_id } else { @home_id }
}

pub fn Fixture.score(self) -> Score? {
  match @state {
    :played(score) | :voided(score) | :walkover(score) => score
    :scheduled | :cancelled => none
  }
}

pub fn Fixture.was_played(self) -> Bool { @state is :played(_) | :voided(_) }

pub fn Fixture.awaits_result(self, now: Moment) -> Bool {
  @state is :scheduled and @booking is some(booking) and booking.starts_at <= now
}

// A cancelled fixture or a walkover has no booking, so any other that isn't scheduled has a result.
pub fn Fixture.has_early_result(self, now: Moment) -> Bool {
  @state is not :scheduled and @booking is some(booking) and booking.starts_at > now
}

// Whether this is the team's match in its round. A cancelled fixture is nobody's.
pub fn Fixture.occupies(self, team: TeamId) -> Bool { @involves(team) and @state is not :cancelled }

// Whether the team still has to play this.
pub fn Fixture.awaits(self, team: TeamId) -> Bool { @involves(team) and @state is :scheduled }

// Only such a match can be given a result or a booking. Any other is refused by its state's name.
pub fn Fixture.check_is_scheduled_or_played(self) {
  match @state {
    :scheduled | :played(_) => {}
    :voided(_) => fail error.conflict("That match's result was voided.", code: "voided")
    :cancelled => fail error.conflict("That match was called off.", code: "cancelled")
    :walkover(_) => fail error.conflict("That match was awarded as a walkover.", code: "walkover")
  }
}

// No team is scheduled against itself, or twice in one round. This calls none of the helpers above,
// so that a slip in one of them can't hide itself.
pub spec fn is_sound(fixtures: [Fixture]) -> Bool {
  every i in 0..fixtures.size {
    fixtures[i].home_id != fixtures[i].away_id
      and every j in 0..i { not clash(fixtures[i], fixtures[j]) }
  }
}

spec fn clash(a: Fixture, b: Fixture) -> Bool {
  a.round == b.round
    and a.state is not :cancelled
    and b.state is not :cancelled
    and (is_in(a.home_id, b) or is_in(a.away_id, b))
}

// The two differ only in their bookings, and in which matches are cancelled or still to be played.
pub spec fn have_the_same_record(before: [Fixture], after: [Fixture]) -> Bool {
  after.size == before.size and every i in 0..before.size {
    after[i].home_id == before[i].home_id
      and after[i].away_id == before[i].away_id
      and (after[i].state == before[i].state
        or (before[i].state is :scheduled | :cancelled
          and after[i].state is :scheduled | :cancelled))
  }
}

pub spec fn are_booked_at_once(a: Fixture, b: Fixture) -> Bool {
  (some(first), some(second)) = (a.booking, b.booking) else return false
  not (first.ends_at <= second.starts_at or second.ends_at <= first.starts_at)
}

pub spec fn is_in(team: TeamId, fixture: Fixture) -> Bool {
  team == fixture.home_id or team == fixture.away_id
}
