import ./access { AccountId, FieldId, FixtureId, SeasonId }
import ./draw
import ./schedule { Booking, Score, State }
import ./teams { max_teams }

const score = Score { home_goals: 2, away_goals: 1 }
const lions = TeamId(1)

fn booked(round: Int, home: Int, away: Int, state: State) -> Fixture {
  Fixture {
    id: FixtureId(100 * round + home),
    season_id: SeasonId(1),
    round,
    home_id: TeamId(home),
    away_id: TeamId(away),
    state,
    booking: Booking {
      field_id: FieldId(1),
      referee_id: AccountId(1),
      starts_at: Moment.epoch() + 24h * round,
      ends_at: Moment.epoch() + 24h * round + 2h,
    },
  }
}

// Two teams were drawn, with a leg for each state.
fn verdict_after(states: [State], percent: Percent) -> Verdict {
  fixtures = List.filled_by(states.size, i => booked(i + 1, 1, 2, states[i]))
  rule_on(fixtures, lions, percent).results
}

test "results stand from exactly the season's share" {
  played = State.played(score)
  expect verdict_after([played, played, :scheduled, :scheduled], 50) == :stand
  expect verdict_after([played, played, :scheduled, :scheduled], 51) == :voided
  expect verdict_after([played, played, :scheduled], 66) == :stand
  expect verdict_after([played, played, :scheduled], 67) == :voided
  expect verdict_after([played], 100) == :stand
}

test "a match that another's departure called off is unplayed, and one that it voided is played" {
  expect verdict_after([:played(score), :scheduled, :cancelled], 50) == :voided
  expect verdict_after([:voided(score), :scheduled], 50) == :stand
}

test "a team's matches are those that it was drawn, in every draw that a season can have" {
  for team_count in 2..=max_teams {
    for legs in 1..=4 {
      pairings = draw.round_robin(team_count, legs)
      fixtures = pairings.map(pair => booked(pair.round, pair.home, pair.away, :scheduled))
      for team in [0, team_count - 1, team_count] {  // The last of these wasn't drawn.
        expect rule_on(fixtures, TeamId(team), 50).matches
          == pairings.count(pair => pair.home == team or pair.away == team)
      }
    }
  }
}

test "a team that never played has no results to stand" {
  expect verdict_after([], 50) == :voided
  expect verdict_after([:scheduled], 0) == :voided
}

test "a withdrawal calls off the team's matches, and voids its results if that's the verdict" {
  before = [
    booked(1, 2, 1, :played(score)),
    booked(2, 1, 3, :scheduled),
    booked(2, 2, 4, :scheduled),
  ]
  voided = withdraw(before, lions, :voided, none)
  expect voided.map(fixture => fixture.state) == [:voided(score), :cancelled, :scheduled]
  expect voided.map(fixture => fixture.booking is none) == [false, true, false]
  expect withdraw(before, lions, :stand, none)[0] == before[0]
}

test "a match against a voided team is void, whichever of the two left first" {
  (before, owls) = ([booked(1, 1, 2, :played(score))], TeamId(2))
  expect withdraw(withdraw(before, lions, :stand, none), owls, :voided, none)[0].state
    == :voided(score)
  expect withdraw(withdraw(before, owls, :voided, none), lions, :stand, none)[0].state
    == :voided(score)
}

test "a merged side takes over a match only in a round that it has free" {
  owls = TeamId(2)
  before = [
    booked(1, 2, 1, :scheduled),  // It can't play itself.
    booked(2, 2, 3, :scheduled),  // It has its own match to play,
    booked(2, 1, 4, :scheduled),
    booked(3, 2, 4, :scheduled),  // or has played one, though that's void.
    booked(3, 1, 5, :voided(score)),
    booked(4, 5, 2, :scheduled),  // Its own match is off.
    Fixture { ..booked(4, 1, 6, :cancelled), booking: none },
    booked(5, 2, 6, :played(score)),  // A result isn't handed on.
  ]

  var expected = copy before
  expected[5].away_id = lions
  expect hand_over(before, owls, lions) == expected[..]
}

test "a match that the host has played still holds its time, even if it was against the joiner" {
  own = booked(1, 1, each(2, 3), each(State.played(score), State.voided(score)))
  handed = Fixture { ..booked(2, 2, 4, :scheduled), booking: own.booking }
  expect hand_over([own, handed], TeamId(2), lions)
    == [own, Fixture { ..handed, home_id: lions, booking: none }]
}

test "two matches that are taken over keep bookings that only overlap each other" {
  first = booked(1, 2, 3, :scheduled)
  second = Fixture { ..booked(2, 2, 4, :scheduled), booking: first.booking }
  expect hand_over([first, second], TeamId(2), lions)
    == [Fixture { ..first, home_id: lions }, Fixture { ..second, home_id: lions }]
}
