// The league table. It's worked out from the fixtures each time, so it can't fall behind them.
import json { Json }
import ./access { TeamId }
import ./schedule { Fixture, is_in }
import ./seasons { Season }
import ./teams { Team }

pub data Line is Json {
  position: Int? = none,  // A team that has left has none.
  team_id: TeamId,
  name: Text,
  status: teams.Status,
  played: Int = 0,
  won: Int = 0,
  drawn: Int = 0,
  lost: Int = 0,
  goals_for: Int = 0,
  goals_against: Int = 0,
  points: Int = 0,
  walkovers: Int? = none,  // Those won or lost, in a season that awards them.
}

// Teams that are level on points, goal difference and goals scored share a position. A team that
// has left is listed last if its results stand, and otherwise not at all.
pub fn of(season: Season, entered: [Team], fixtures: [Fixture]) -> List<Line> {
  spec shown = entered.filter(team => team.results is none | some(:stand))

  // Each team has one line, unless its results were voided.
  claim is_permutation(result.map(line => line.team_id), shown.map(team => team.id))
  claim every line in result {
    any team in shown { is_line_of(team, line) }
  }

  claim every line in result { adds_up(line, season, fixtures) }
  claim every line in result { shows_walkovers(line, season, fixtures) }

  claim has_right_positions(result)
  claim is_in_order(result)

  listed = entered.filter(team => team.results is not some(:voided))
  lines = listed.map(team => tally(season, team, fixtures)).sorted_by(line => line.rank())
  prove is_permutation(lines.map(line => line.team_id), listed.map(team => team.id))

  placed(lines)
}

fn placed(lines: [Line]) -> List<Line> {
  proved require every line in lines { line.position is none }
  proved require every i in 0..lines.size {
    every j in 0..i { not is_ahead(lines[i], lines[j]) }
  }

  claim is_permutation(result.map(line => line.team_id), lines.map(line => line.team_id))
  claim every line in result { lines.has(Line { ..line, position: none }) }
  claim has_right_positions(result)
  claim is_in_order(result)

  active = lines.filter(line => line.status is :active)
  ranked = active.map(line => Line {
    ..line,
    position: 1 + active.count(other => other.rank() < line.rank()),
  })

  gone = lines.filter(line => line.status is not :active)
  prove is_permutation(active + gone, lines)
  prove identical(
    (ranked + gone).map(line => line.team_id),
    (active + gone).map(line => line.team_id),
  )
  prove every i in 0..active.size {
    every j in 0..i { not is_ahead(active[i], active[j]) }
  }

  prove every i in 0..gone.size {
    every j in 0..i { not is_ahead(gone[i], gone[j]) }
  }

  prove every line in ranked {
    line.status is :active
      and line.position is some(p)
      and p == 1 + teams_ahead(ranked + gone, line)
  } by {
    prove teams_ahead(gone, line) == 0
    prove teams_ahead(ranked, line) == teams_ahead(active, line)
    prove teams_ahead(active, line) == active.count(other => other.rank() < line.rank())
  }

  ranked + gone
}

// No team is placed level with or below one that has fewer points, and none loses out to a team
// whose record is the same.
pub proof fn positions_are_fair(
  season: Season,
  entered: [Team],
  fixtures: [Fixture],
  a: Line,
  b: Line,
) {
  claim if of(season, entered, fixtures) returns lines and lines.has(a) and lines.has(b) {
    if a.position is some(a_place) and b.position is some(b_place) {
      (a.points <= b.points or a_place < b_place)
        and (a_place == b_place)
          == (a.points == b.points
            and a.goals_for == b.goals_for
            and a.goals_against == b.goals_against)
    }
  }

  if of(season, entered, fixtures) returns lines {
    fewer_are_ahead(lines, a, b)
    fewer_are_ahead(lines, b, a)
  }
}

pub proof fn ignores_unplayed(
  season: Season,
  entered: [Team],
  before: [Fixture],
  after: [Fixture],
) {
  require schedule.have_the_same_record(before, after)

  claim of(season, entered, after) == of(season, entered, before)

  prove every team: Team {
    identical(tally(season, team, after), tally(season, team, before))
  } by {
    tallies_alike(season, team, before, after)
  }

  listed = entered.filter(team => team.results is not some(:voided))
  prove identical(
    listed.map(team => tally(season, team, after)),
    listed.map(team => tally(season, team, before)),
  )
}

proof fn tallies_alike(season: Season, team: Team, before: [Fixture], after: [Fixture]) {
  require schedule.have_the_same_record(before, after)

  claim identical(tally(season, team, after), tally(season, team, before))

  id = team.id
  prove every i in 0..before.size {
    counts_for(id, after[i]) == counts_for(id, before[i])
      and scored(id, after[i]) == scored(id, before[i])
      and let_in(id, after[i]) == let_in(id, before[i])
  }
}

proof fn fewer_are_ahead(lines: [Line], a: Line, b: Line) {
  claim if not is_ahead(b, a) { teams_ahead(lines, a) <= teams_ahead(lines, b) }
  claim if is_ahead(a, b) and lines.has(a) and a.status is :active {
    teams_ahead(lines, a) < teams_ahead(lines, b)
  }

  if lines.size > 0 { fewer_are_ahead(lines[..lines.size - 1], a, b) }
}

// A team's position is one more than the number that are ahead of it and still in the league.
spec fn has_right_positions(lines: [Line]) -> Bool {
  every line in lines {
    if line.status is :active {
      line.position is some(position) and position == 1 + teams_ahead(lines, line)
    } else {
      line.position is none
    }
  }
}

spec fn teams_ahead(lines: [Line], line: Line) -> Int {
  lines.count(other => other.status is :active and is_ahead(other, line))
}

// Those that have left come last, and in each part no team is below one that it's ahead of.
spec fn is_in_order(lines: [Line]) -> Bool {
  every i in 0..lines.size {
    every j in 0..i {
      if (lines[j].status is :active) == (lines[i].status is :active) {
        not is_ahead(lines[i], lines[j])
      } else {
        lines[j].status is :active
      }
    }
  }
}

spec fn is_line_of(team: Team, line: Line) -> Bool {
  line.team_id == team.id and line.name == team.name and line.status == team.status
}

spec fn is_ahead(a: Line, b: Line) -> Bool {
  if a.points != b.points { return a.points > b.points }
  (a_margin, b_margin) = (a.goals_for - a.goals_against, b.goals_for - b.goals_against)
  if a_margin != b_margin { a_margin > b_margin } else { a.goals_for > b.goals_for }
}

// A match that's voided, cancelled or still to be played adds nothing.
spec fn adds_up(line: Line, season: Season, fixtures: [Fixture]) -> Bool {
  team = line.team_id
  line.played == fixtures.count(f => counts_for(team, f))
    and line.won == fixtures.count(f => counts_for(team, f) and scored(team, f) > let_in(team, f))
    and line.lost == fixtures.count(f => counts_for(team, f) and scored(team, f) < let_in(team, f))
    and line.drawn == line.played - line.won - line.lost
    and line.goals_for == fixtures.sum(f => scored(team, f))
    and line.goals_against == fixtures.sum(f => let_in(team, f))
    and line.points == line.won * season.win_points + line.drawn * season.draw_points
}

spec fn shows_walkovers(line: Line, season: Season, fixtures: [Fixture]) -> Bool {
  shown = line.walkovers else return season.walkover_goals is none
  season.walkover_goals is not none
    and shown == fixtures.count(f => is_in(line.team_id, f) and f.state is :walkover(_))
}

spec fn counts_for(team: TeamId, fixture: Fixture) -> Bool {
  is_in(team, fixture) and fixture.state is :played(_) | :walkover(_)
}

spec fn scored(team: TeamId, fixture: Fixture) -> Int {
  :played(score) | :walkover(score) = fixture.state else return 0
  if not is_in(team, fixture) { return 0 }
  if team == fixture.home_id { score.home_goals } else { score.away_goals }
}

spec fn let_in(team: TeamId, fixture: Fixture) -> Int {
  :played(score) | :walkover(score) = fixture.state else return 0
  if not is_in(team, fixture) { return 0 }
  if team == fixture.home_id { score.away_goals } else { score.home_goals }
}

// A lower rank is a better one.
fn Line.rank(self) -> (Int, Int, Int) { (-@points, @goals_against - @goals_for, -@goals_for) }

fn tally(season: Season, team: Team, fixtures: [Fixture]) -> Line {
  claim is_line_of(team, result) and result.position is none
  claim adds_up(result, season, fixtures) and shows_walkovers(result, season, fixtures)

  walkovers: Int? = if season.walkover_goals is none {
    none
  } else {
    fixtures.count(fixture => fixture.involves(team.id) and fixture.state is :walkover(_))
  }

  var line = Line { team_id: team.id, name: team.name, status: team.status, walkovers }
  for at, fixture in fixtures {
    invariant adds_up(line, season, fixtures[..at])

    :played(score) | :walkover(score) = fixture.state else continue
    if fixture.home_id == team.id {
      line.add_result(season, score.home_goals, score.away_goals)
    } else if fixture.away_id == team.id {
      line.add_result(season, score.away_goals, score.home_goals)
    }
  }

  line
}

fn Line.add_result(edit self, season: Season, scored: Int, conceded: Int) {
  @played += 1
  @goals_for += scored
  @goals_against += conceded
  if scored > conceded {
    @won += 1
    @points += season.win_points
  } else if scored == conceded {
    @drawn += 1
    @points += season.draw_points
  } else {
    @lost += 1
  }
}
