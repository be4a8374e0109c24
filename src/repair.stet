// What a team's departure does to a season's fixtures.
import json { Json }
import sql { Row }
import ./access { TeamId }
import ./schedule { Fixture, Score, are_booked_at_once, is_in, is_sound }
import ./seasons { Percent, WalkoverGoals }

pub type Verdict = stand | voided
pub Verdict is Json
pub Verdict is Row

// A team's `matches` are those that the draw gave it, so a merged side may have played more.
pub data Ruling is Json { played: Size, matches: Size, results: Verdict }

// A match counts as played even if the other team's departure has since voided it. A walkover
// never does.
pub fn rule_on(fixtures: [Fixture], team: TeamId, percent_to_stand: Percent) -> Ruling {
  claim result.played == fixtures.count(f => is_in(team, f) and f.state is :played(_) | :voided(_))
  claim result.matches == drawn_matches(fixtures, team)
  claim (result.results is :stand)
    == (result.played > 0 and 100 * result.played >= percent_to_stand * result.matches)

  // A team that finished its season never has it struck out.
  claim if result.played >= result.matches > 0 { result.results is :stand }

  played = fixtures.count(fixture => fixture.involves(team) and fixture.was_played())
  matches = drawn_matches(fixtures, team)
  is_enough = played > 0 and 100 * played >= percent_to_stand * matches
  Ruling { played, matches, results: if is_enough { :stand } else { :voided } }
}

// A round robin gives each of its teams the same number of matches. Counting a team's own fixtures
// wouldn't do, since a merger moves them. But no departure adds or drops a fixture, and every team
// that was drawn stays in at least one, since a joiner keeps its match against its host.
fn drawn_matches(fixtures: [Fixture], team: TeamId) -> Size {
  drawn = teams_in(fixtures)
  if drawn.has(team) { 2 * fixtures.size / drawn.size } else { 0 }
}

fn teams_in(fixtures: [Fixture]) -> Set<TeamId> {
  claim every team: TeamId { result.has(team) == is_drawn(team, fixtures) }

  Set.of(fixtures.map(fixture => fixture.home_id) + fixtures.map(fixture => fixture.away_id))
}

// Rulings stay as they were if the same teams are in the draw, and the same ones have each result.
pub proof fn rules_alike(before: [Fixture], after: [Fixture], share: Percent) {
  require after.size == before.size <= 1 << 48
  require every team: TeamId {
    every i in 0..before.size { has_played(team, after[i]) == has_played(team, before[i]) }
  }

  claim if every team: TeamId { is_drawn(team, after) == is_drawn(team, before) } {
    every team: TeamId { rule_on(after, team, share) == rule_on(before, team, share) }
  }

  if every team: TeamId { is_drawn(team, after) == is_drawn(team, before) } {
    prove teams_in(after) == teams_in(before)
  }
}

spec fn is_drawn(team: TeamId, fixtures: [Fixture]) -> Bool {
  any fixture in fixtures { is_in(team, fixture) }
}

spec fn has_played(team: TeamId, fixture: Fixture) -> Bool {
  is_in(team, fixture) and fixture.state is :played(_) | :voided(_)
}

// Returns the same fixtures in the same order, as they are once the team has left.
pub fn withdraw(
  fixtures: [Fixture],
  team: TeamId,
  results: Verdict,
  walkover_goals: WalkoverGoals?,
) -> List<Fixture> {
  claim result.size == fixtures.size
  claim if is_sound(fixtures) { is_sound(result) }
  claim every i in 0..fixtures.size { keeps_the_record(fixtures[i], result[i], team, results) }

  // Nobody is left to turn up against the team.
  claim every fixture in result {
    if is_in(team, fixture) { fixture.state is not :scheduled }
  }

  // Each match that it still had to play is awarded or off, and holds no field or referee.
  claim every i in 0..fixtures.size {
    if is_in(team, fixtures[i]) and fixtures[i].state is :scheduled {
      result[i] == Fixture { ..fixtures[i], state: result[i].state, booking: none }
        and if results is :stand and walkover_goals is some(goals) {
          is_conceded(result[i], team, goals)
        } else {
          result[i].state is :cancelled
        }
    }
  }

  fixtures.map(fixture => match fixture.state {
    _ if not fixture.involves(team) => fixture
    :scheduled if results is :stand and walkover_goals is some(goals) =>
      concede(fixture, team, goals)
    :scheduled => Fixture { ..fixture, state: :cancelled, booking: none }
    // The team was in the league until now, so any walkover that it's in is one that it won.
    :walkover(_) => Fixture { ..fixture, state: :cancelled }
    :played(score) if results is :voided => Fixture { ..fixture, state: :voided(score) }
    :played(_) | :voided(_) | :cancelled => fixture
  })
}

fn concede(fixture: Fixture, loser: TeamId, goals: WalkoverGoals) -> Fixture {
  score = if fixture.home_id == loser {
    Score { home_goals: 0, away_goals: goals }
  } else {
    Score { home_goals: goals, away_goals: 0 }
  }

  Fixture { ..fixture, state: :walkover(score), booking: none }
}

spec fn is_conceded(fixture: Fixture, loser: TeamId, goals: Int) -> Bool {
  :walkover(score) = fixture.state else return false
  if loser == fixture.home_id {
    score.home_goals == 0 and score.away_goals == goals
  } else {
    score.away_goals == 0 and score.home_goals == goals
  }
}

// Other teams' matches aren't touched. The team's own results all stand, or are all voided with
// their scores kept. One that's already void stays so. It gives up its walkovers either way.
spec fn keeps_the_record(before: Fixture, after: Fixture, team: TeamId, results: Verdict) -> Bool {
  if not is_in(team, before) { return after == before }
  match before.state {
    :scheduled => true
    :walkover(_) => after == Fixture { ..before, state: :cancelled }
    :played(score) if results is :voided => after == Fixture { ..before, state: :voided(score) }
    :played(_) | :voided(_) | :cancelled => after == before
  }
}

// Two teams get the same rulings and leave the same fixtures, whichever goes first. In a season
// with walkovers this covers mergers too, since their fixtures are those of a withdrawal.
pub proof fn order_is_ignored(
  fixtures: [Fixture],
  a: TeamId,
  b: TeamId,
  share: Percent,
  goals: WalkoverGoals?,
) {
  require a != b

  claim if rule_on(fixtures, a, share) returns on_a
      and rule_on(fixtures, b, share) returns on_b
      and withdraw(fixtures, a, on_a.results, goals) returns without_a
      and withdraw(fixtures, b, on_b.results, goals) returns without_b {
    rule_on(without_b, a, share) == on_a
      and rule_on(without_a, b, share) == on_b
      and withdraw(without_a, b, on_b.results, goals) == withdraw(without_b, a, on_a.results, goals)
  }

  if withdraw(fixtures, a, rule_on(fixtures, a, share).results, goals) returns without_a {
    rules_alike(fixtures, without_a, share)
  }

  if withdraw(fixtures, b, rule_on(fixtures, b, share).results, goals) returns without_b {
    rules_alike(fixtures, without_b, share)
  }

  (of_a, of_b) = (rule_on(fixtures, a, share).results, rule_on(fixtures, b, share).results)
  if withdraw(fixtures, a, of_a, goals) returns without_a
      and withdraw(fixtures, b, of_b, goals) returns without_b
      and withdraw(without_a, b, of_b, goals) returns a_first
      and withdraw(without_b, a, of_a, goals) returns b_first {
    prove every i in 0..fixtures.size { a_first[i] == b_first[i] } by { cases fixtures[i].state }
    prove a_first == b_first
  }
}

// Gives the host each of the joiner's remaining matches that it's free to play, along with its
// field and referee unless the host is booked then. What the joiner still has after this is
// surplus.
pub fn hand_over(fixtures: [Fixture], joiner: TeamId, host: TeamId) -> List<Fixture> {
  claim result.size == fixtures.size
  claim if is_sound(fixtures) { is_sound(result) }
  claim every i in 0..fixtures.size {
    if can_take_over(fixtures, fixtures[i], joiner, host) {
      is_taken_over(fixtures[i], result[i], joiner, host)
        and result[i].booking
          == if is_host_busy(fixtures, fixtures[i], joiner, host) {
            none
          } else {
            fixtures[i].booking
          }
    } else {
      result[i] == fixtures[i]
    }
  }

  hosts = fixtures.filter(fixture => fixture.occupies(host))
  kept = fixtures
    .filter(own => own.involves(host) and not own.awaits(joiner))
    .filter_map(own => own.booking)
  fixtures.map(fixture => {
    if not fixture.awaits(joiner) or hosts.any(own => own.round == fixture.round) { return fixture }
    clashes = fixture.booking is some(held) and kept.any(own => own.overlaps(held))
    booking = if clashes { none } else { fixture.booking }
    if fixture.home_id == joiner {
      Fixture { ..fixture, home_id: host, booking }
    } else {
      Fixture { ..fixture, away_id: host, booking }
    }
  })
}

spec fn can_take_over(fixtures: [Fixture], fixture: Fixture, joiner: TeamId, host: TeamId) -> Bool {
  fixture.state is :scheduled and is_in(joiner, fixture) and every other in fixtures {
    if other.round == fixture.round and is_in(host, other) { other.state is :cancelled }
  }
}

// The host's match against the joiner doesn't count if it's about to be called off.
spec fn is_host_busy(fixtures: [Fixture], fixture: Fixture, joiner: TeamId, host: TeamId) -> Bool {
  any own in fixtures {
    is_in(host, own)
      and not (is_in(joiner, own) and own.state is :scheduled)
      and are_booked_at_once(own, fixture)
  }
}

spec fn is_taken_over(before: Fixture, after: Fixture, joiner: TeamId, host: TeamId) -> Bool {
  (before.home_id == joiner
      and after == Fixture { ..before, home_id: host, booking: after.booking })
    or (before.away_id == joiner
      and after == Fixture { ..before, away_id: host, booking: after.booking })
}
