// The league table. It's worked out from the fixtures each time, so it can't fall behind them.
import json { Json }
import ./access { TeamId }
import ./schedule { Fixture }
import ./seasons { Season }
import ./teams { Team }

pub data Line is Json {
  position: Int? = none,  // A team that has left has none.
  team_id: TeamId,
  name: Text,
  status: teams.Status,
  played: Int = 0,
  won: Int = 0,
  drawn: Int = 0,
  lost: Int = 0,
  goals_for: Int = 0,
  goals_against: Int = 0,
  points: Int = 0,
}

// Teams that are level on points, goal difference and goals scored share a position. A team that
// has left is listed last if its results stand, and otherwise not at all.
pub fn of(season: Season, entered: [Team], fixtures: [Fixture]) -> List<Line> {
  listed = entered.filter(team => team.results is not some(:voided))
  lines = listed.map(team => tally(season, team, fixtures)).sorted_by(line => line.rank())
  active = lines.filter(line => line.status is :active)
  ranked = active.map(line => Line {
    ..line,
    position: 1 + active.count(other => other.rank() < line.rank()),
  })

  ranked + lines.filter(line => line.status is not :active)
}

// A lower rank is a better one.
fn Line.rank(self) -> (Int, Int, Int) { (-@points, @goals_against - @goals_for, -@goals_for) }

fn tally(season: Season, team: Team, fixtures: [Fixture]) -> Line {
  var line = Line { team_id: team.id, name: team.name, status: team.status }
  for fixture in fixtures {
    :played(score) = fixture.state else continue
    if fixture.home_id == team.id {
      line.add_result(season, score.home_goals, score.away_goals)
    } else if fixture.away_id == team.id {
      line.add_result(season, score.away_goals, score.home_goals)
    }
  }

  line
}

fn Line.add_result(edit self, season: Season, scored: Int, conceded: Int) {
  @played += 1
  @goals_for += scored
  @goals_against += conceded
  if scored > conceded {
    @won += 1
    @points += season.win_points
  } else if scored == conceded {
    @drawn += 1
    @points += season.draw_points
  } else {
    @lost += 1
  }
}
