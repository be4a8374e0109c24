// A season as one value, and the departures and cancellations that change it. Nothing here reads or
// saves anything.
import error
import ./access { TeamId }
import ./repair { Ruling, Verdict }
import ./schedule { Fixture, Score, are_booked_at_once, is_in, is_sound }
import ./seasons { Season }
import ./shirts { Player }
import ./standings
import ./teams { Team }

// A departure changes these lists' items where they are, and never adds, drops or reorders any. So
// an item of the league before it pairs with the one at the same index afterward.
pub data League {
  season: Season,
  teams: List<Team>,
  fixtures: List<Fixture>,
  players: List<Player> = [],  // Only those of two teams that are merging.
}

pub fn League.standings(self) -> List<standings.Line> { standings.of(@season, @teams, @fixtures) }

fn League.team(self, id: TeamId) -> edit Team {
  @teams.first_where(team => team.id == id) else panic("a league has all of its season's teams")
}

pub fn League.withdraw(edit self, id: TeamId) -> Ruling {
  claim result == repair.rule_on(old @fixtures, id, @season.percent_to_stand)
  claim @fixtures == repair.withdraw(old @fixtures, id, result.results, @season.walkover_goals)
  claim if is_sound(old @fixtures) { is_sound(@fixtures) }
  claim changes_one_team(old @teams, @teams, id, team => Team {
    ..team,
    status: :withdrawn,
    results: result.results,
  })

  claim @season == old @season and @players == old @players

  claim spares_the_rest(old @fixtures, @fixtures, id, host: none)
  claim if (old self).is_in_step() and (old self).has_active(id) { @is_in_step() }
  claim if (old self).is_in_step() and (old self).has_active(id) { stays_level(old self, self) }

  // Whoever leaves next gets the ruling that they'd have had by leaving first.
  claim every next: TeamId {
    repair.rule_on(@fixtures, next, @season.percent_to_stand)
      == repair.rule_on(old @fixtures, next, @season.percent_to_stand)
  }

  ruling = repair.rule_on(@fixtures, id, @season.percent_to_stand)
  @fixtures = repair.withdraw(@fixtures, id, ruling.results, @season.walkover_goals)
  proof repair.rules_alike(old @fixtures, @fixtures, @season.percent_to_stand)
  edit team = @team(id)
  team.status = :withdrawn
  team.results = ruling.results
  proof keeps_level(old self, self, id, ruling.results)
  ruling
}

// The host carries on with its own record. The joiner leaves as if it had withdrawn, once the host
// has taken its players and, in a season without walkovers, the matches that it can.
pub fn League.merge(edit self, joiner: TeamId, host: TeamId) -> Ruling {
  require joiner != host, @players.size <= shirts.highest_shirt
  proved require shirts.is_by_seniority(@players)

  // Handing matches over mustn't make the joiner's share of played ones look larger.
  claim result == repair.rule_on(old @fixtures, joiner, @season.percent_to_stand)
  claim @fixtures == match @season.walkover_goals {
    none =>
      repair.withdraw(repair.hand_over(old @fixtures, joiner, host), joiner, result.results, none)
    some(goals) => repair.withdraw(old @fixtures, joiner, result.results, goals)
  }

  claim if is_sound(old @fixtures) { is_sound(@fixtures) }
  claim @players == shirts.settle(old @players).map(player => Player { ..player, team_id: host })

  // Of two players who both lose their numbers, the senior gets the lower one.
  claim every i, a in old @players {
    every j, b in old @players {
      if shirts.registered_first(a, b)
          and @players[i].shirt != a.shirt
          and @players[j].shirt != b.shirt {
        @players[i].shirt < @players[j].shirt
      }
    }
  }

  claim changes_one_team(old @teams, @teams, joiner, team => Team {
    ..team,
    status: :merged,
    results: result.results,
    merged_into_id: host,
  })

  claim @season == old @season

  claim is_never_in_two_places(old @fixtures, @fixtures, host)
  claim spares_the_rest(old @fixtures, @fixtures, joiner, host)
  claim if (old self).is_in_step()
      and (old self).has_active(joiner)
      and (old self).has_active(host) {
    @is_in_step()
  }

  claim if (old self).is_in_step() and (old self).has_active(joiner) { stays_level(old self, self) }

  // Whoever leaves next gets the ruling that they'd have had by leaving first.
  claim if are_paired(old @fixtures, joiner, host) {
    every next: TeamId {
      repair.rule_on(@fixtures, next, @season.percent_to_stand)
        == repair.rule_on(old @fixtures, next, @season.percent_to_stand)
    }
  }

  ruling = repair.rule_on(@fixtures, joiner, @season.percent_to_stand)
  if @season.walkover_goals is none { @fixtures = repair.hand_over(@fixtures, joiner, host) }
  @fixtures = repair.withdraw(@fixtures, joiner, ruling.results, @season.walkover_goals)
  proof repair.rules_alike(old @fixtures, @fixtures, @season.percent_to_stand)
  @players = shirts.settle(@players).map(player => Player { ..player, team_id: host })
  edit team = @team(joiner)
  team.status = :merged
  team.results = ruling.results
  team.merged_into_id = host
  proof keeps_level(old self, self, joiner, ruling.results)
  ruling
}

pub fn League.rename(edit self, id: TeamId, name: Str) {
  claim changes_one_team(old @teams, @teams, id, team => Team { ..team, name })
  claim self == League { ..old self, teams: @teams }

  @team(id).name = name
}

// Returns the fixture as it then is.
pub fn League.call_off(edit self, at: Int) -> Fixture {
  require 0 <= at < @fixtures.size

  spec was = (old @fixtures)[at]
  claim fails == match was.state {
    :cancelled => false
    :scheduled => not may_be_off(was, @season, @teams)
    :played(_) | :voided(_) | :walkover(_) => true
  }

  claim if fails or was.state is :cancelled {
    self == old self
  } else {
    @fixtures[at] == Fixture { ..was, state: :cancelled, booking: none }
  }

  claim if succeeds { result == @fixtures[at] }
  claim changes_one_match(old self, self, at)
  claim if (old self).is_in_step() { @is_in_step() and stays_level(old self, self) }

  fixture = @fixtures[at]
  if fixture.state is :cancelled { return fixture }
  fixture.check_is_scheduled_or_played()
  if fixture.state is :played(_) {
    fail error.conflict("That match has a result.", code: "has_result")
  }

  // The third-team rule (NOTES.md, rule 12): these two would lose a match each, which only matters
  // if there's a third. `seasons.check_matches_are_equal` is the same rule for when walkovers are
  // chosen second. Here it's on plain values, so that it can be proved.
  has_third_team = @teams.any(team => team.is_active() and not fixture.involves(team.id))
  if @season.walkover_goals is not none and has_third_team {
    fail error.conflict(
      "In a season with walkovers, every team has to keep the same number of matches.",
      code: "unequal_matches",
    )
  }

  @fixtures[at] = Fixture { ..fixture, state: :cancelled, booking: none }
  @fixtures[at]
}

// Returns the fixture as it then is.
pub fn League.put_back_on(edit self, at: Int) -> Fixture {
  require 0 <= at < @fixtures.size

  spec was = (old @fixtures)[at]
  claim fails
    == (was.state is :cancelled
      and (has_a_leaver(was, @teams) or any other in old @fixtures {
        other.round == was.round
          and other.state is not :cancelled
          and (is_in(was.home_id, other) or is_in(was.away_id, other))
      }))

  claim if fails or was.state is not :cancelled {
    self == old self
  } else {
    @fixtures[at] == Fixture { ..was, state: :scheduled }
  }

  claim if succeeds { result == @fixtures[at] }
  claim changes_one_match(old self, self, at)
  claim if is_sound(old @fixtures) { is_sound(@fixtures) }
  claim if (old self).is_in_step() { @is_in_step() and stays_level(old self, self) }

  fixture = @fixtures[at]
  if fixture.state is not :cancelled { return fixture }
  for team in @teams {
    if fixture.involves(team.id) { team.check_is_active() }
  }

  // A merged side may have taken over a match in the round that this one left free.
  is_round_taken = @fixtures.any(other => {
    other.round == fixture.round
      and (other.occupies(fixture.home_id) or other.occupies(fixture.away_id))
  })

  if is_round_taken {
    fail error.conflict("One of its teams has another match in that round.", code: "round_taken")
  }

  @fixtures[at].state = :scheduled
  @fixtures[at]
}

// Nothing else changes, and that match only goes on or off.
spec fn changes_one_match(before: League, after: League, at: Int) -> Bool {
  after.season == before.season
    and after.teams == before.teams
    and after.players == before.players
    and schedule.have_the_same_record(before.fixtures, after.fixtures)
    and every i in 0..before.fixtures.size { i == at or after.fixtures[i] == before.fixtures[i] }
}

// Neither calling a match off nor putting it back on changes the table, or any team's ruling.
pub proof fn cancelling_decides_nothing(before: League, after: League, at: Int) {
  require changes_one_match(before, after, at)

  claim after.standings() == before.standings()
  claim every team: TeamId {
    repair.rule_on(after.fixtures, team, after.season.percent_to_stand)
      == repair.rule_on(before.fixtures, team, before.season.percent_to_stand)
  }

  standings.ignores_unplayed(before.season, before.teams, before.fixtures, after.fixtures)
  repair.rules_alike(before.fixtures, after.fixtures, before.season.percent_to_stand)
}

// Ids are the database's keys, so no two teams have the same one.
spec fn changes_one_team(
  before: [Team],
  after: [Team],
  id: TeamId,
  change: fn(Team) -> Team,
) -> Bool {
  after.size == before.size and every i in 0..before.size {
    if before[i].id != id {
      after[i] == before[i]
    } else {
      after[i] == change(before[i]) or not before.all_distinct(team => team.id)
    }
  }
}

// A match between two other teams isn't touched, every result keeps its score and its teams, and
// a match only loses its booking if it's called off or awarded, or overlaps one that the host
// keeps.
spec fn spares_the_rest(
  before: [Fixture],
  after: [Fixture],
  leaver: TeamId,
  host: TeamId?,
) -> Bool {
  after.size == before.size and every i in 0..before.size {
    match before[i].state {
      _ if not is_in(leaver, before[i]) => after[i] == before[i]
      :played(score) => after[i] == before[i]
        or after[i] == Fixture { ..before[i], state: :voided(score) }
      :voided(_) | :cancelled => after[i] == before[i]
      :walkover(_) => after[i] == Fixture { ..before[i], state: :cancelled }
      :scheduled => after[i].id == before[i].id
        and after[i].round == before[i].round
        and if after[i].state is :cancelled | :walkover(_) {
          after[i].booking is none
        } else {
          clashes = host is some(id) and any own in 0..before.size {
            is_in(id, before[own]) and are_booked_at_once(after[own], before[i])
          }

          after[i].state is :scheduled
            and after[i].booking == if clashes { none } else { before[i].booking }
        }
    }
  }
}

// There's no moment when the host is due both at a match that it was handed and at one of its own.
spec fn is_never_in_two_places(before: [Fixture], after: [Fixture], host: TeamId) -> Bool {
  after.size == before.size and every handed in 0..before.size {
    every own in 0..before.size {
      if is_in(host, after[handed])
          and not is_in(host, before[handed])
          and is_in(host, before[own]) {
        every moment: Moment {
          not (is_on_at(after[handed], moment) and is_on_at(after[own], moment))
        }
      }
    }
  }
}

spec fn is_on_at(fixture: Fixture, moment: Moment) -> Bool {
  fixture.booking is some(booking) and booking.starts_at <= moment < booking.ends_at
}

// No field or referee is kept waiting for the team that left, and no match is called off or handed
// over once it has kicked off.
pub spec fn agrees_with_the_clock(
  before: [Fixture],
  after: [Fixture],
  leaver: TeamId,
  now: Moment,
) -> Bool {
  after.size == before.size and every i in 0..before.size {
    match before[i].booking {
      none => after[i].booking is none
      some(booking) if booking.starts_at > now =>
        after[i].booking is none or not is_in(leaver, after[i])
      some(_) => before[i].state is not :scheduled or after[i] == before[i]
    }
  }
}

// A round robin makes this true of any two teams that are still in the league.
spec fn are_paired(fixtures: [Fixture], a: TeamId, b: TeamId) -> Bool {
  fixtures.is_empty() or any fixture in fixtures { is_in(a, fixture) and is_in(b, fixture) }
}

spec fn League.has_active(self, id: TeamId) -> Bool {
  any team in @teams {
    team.id == id and team.status is :active and team.results is none
  }
}

// The fixtures agree with what's recorded of the teams. Nobody turns up to play a team that has
// left or keeps points from a voided one, nothing is struck out unless a departure or the season's
// rules allow it, and a match that's called off or awarded holds no field or referee.
spec fn League.is_in_step(self) -> Bool {
  is_sound(@fixtures) and @teams.all_distinct(team => team.id) and every fixture in @fixtures {
    match fixture.state {
      :scheduled => not has_a_leaver(fixture, @teams)
      :cancelled => (has_a_leaver(fixture, @teams) or may_be_off(fixture, @season, @teams))
        and fixture.booking is none
      :played(_) => not has_a_voided_team(fixture, @teams)
      :voided(_) => has_a_voided_team(fixture, @teams)
      :walkover(score) => is_rightly_held(fixture, score, @teams) and fixture.booking is none
    }
  }
}

// With walkovers, only the last two teams can have a match called off.
spec fn may_be_off(fixture: Fixture, season: Season, entered: [Team]) -> Bool {
  season.walkover_goals is none
    or every team in entered { team.status is not :active or is_in(team.id, fixture) }
}

// A walkover's winner is still in the league, and its loser has left with results that stand.
spec fn is_rightly_held(walkover: Fixture, score: Score, entered: [Team]) -> Bool {
  winner = if score.home_goals > score.away_goals { walkover.home_id } else { walkover.away_id }
  score.home_goals != score.away_goals and every team in entered {
    if team.id == winner {
      team.status is :active
    } else if is_in(team.id, walkover) {
      team.status is not :active and team.results is some(:stand)
    } else {
      true
    }
  }
}

spec fn has_a_leaver(fixture: Fixture, entered: [Team]) -> Bool {
  any team in entered { is_in(team.id, fixture) and team.status is not :active }
}

spec fn has_a_voided_team(fixture: Fixture, entered: [Team]) -> Bool {
  any team in entered { is_in(team.id, fixture) and team.results is some(:voided) }
}

spec fn stays_level(before: League, after: League) -> Bool {
  before.season.walkover_goals is none or every legs: Int {
    if before.is_level(legs) { after.is_level(legs) }
  }
}

// Any two teams that are still in the league have the same number of matches that count or are to
// come, and meet once in each leg. A round robin starts out so.
spec fn League.is_level(self, legs: Int) -> Bool {
  every a: TeamId {
    every b: TeamId {
      if a != b and @has_active(a) and @has_active(b) {
        live_matches(@fixtures, a) == live_matches(@fixtures, b)
          and meetings(@fixtures, a, b) == legs
      }
    }
  }
}

spec fn live_matches(fixtures: [Fixture], team: TeamId) -> Int {
  fixtures.count(f => is_in(team, f) and f.state is :scheduled | :played(_) | :walkover(_))
}

spec fn meetings(fixtures: [Fixture], a: TeamId, b: TeamId) -> Int {
  fixtures.count(f => is_in(a, f) and is_in(b, f))
}

// Either every other team keeps all its matches against the leaver, or every one loses them all.
proof fn keeps_level(before: League, after: League, leaver: TeamId, results: Verdict) {
  spec applies =
    before.is_in_step() and before.has_active(leaver) and before.season.walkover_goals is not none

  require if applies {
    after.fixtures
        == repair.withdraw(before.fixtures, leaver, results, before.season.walkover_goals)
      and every team: TeamId {
        if after.has_active(team) { before.has_active(team) and team != leaver }
      }
  }

  claim if applies { stays_level(before, after) }

  if applies {
    prove every team: TeamId {
      if after.has_active(team)
          and any other: TeamId { other != team and after.has_active(other) } {
        live_matches(after.fixtures, team)
          == live_matches(before.fixtures, team)
            - if results is :voided { meetings(before.fixtures, team, leaver) } else { 0 }
      }
    } by {
      prove every f in before.fixtures {
        if is_in(team, f) and is_in(leaver, f) { f.state is :scheduled | :played(_) }
      }
    }

    prove every a: TeamId {
      every b: TeamId {
        meetings(after.fixtures, a, b) == meetings(before.fixtures, a, b)
      }
    }
  }
}
