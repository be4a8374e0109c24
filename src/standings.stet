// The league table. It's worked out from the fixtures each time, so it can't fall behind them.
import json { Json }
import ./access { TeamId }
import ./schedule { Fixture }
import ./seasons { Season }
import ./teams { Team }

pub data Line is Json {
  position: Int,
  team_id: TeamId,
  name: Text,
  played: Int = 0,
  won: Int = 0,
  drawn: Int = 0,
  lost: Int = 0,
  goals_for: Int = 0,
  goals_against: Int = 0,
  points: Int = 0,
}

// Teams that are level on points, goal difference and goals scored share a position.
pub fn of(season: Season, entered: [Team], fixtures: [Fixture]) -> List<Line> {
  lines = entered.map(team => tally(season, team, fixtures)).sorted_by(line => line.rank())
  lines.map(line => Line { ..line, position: 1 + lines.count(other => other.rank() < line.rank()) })
}

// A lower rank is a better one.
fn Line.rank(self) -> (Int, Int, Int) { (-@points, @goals_against - @goals_for, -@goals_for) }

fn tally(season: Season, team: Team, fixtures: [Fixture]) -> Line {
  var line = Line { position: 0, team_id: team.id, name: team.name }
  for fixture in fixtures {
    :played(score) = fixture.state else continue
    if fixture.home_id == team.id {
      line.add_result(season, score.home_goals, score.away_goals)
    } else if fixture.away_id == team.id {
      line.add_result(season, score.away_goals, score.home_goals)
    }
  }

  line
}

fn Line.add_result(edit self, season: Season, scored: Int, conceded: Int) {
  @played += 1
  @goals_for += scored
  @goals_against += conceded
  if scored > conceded {
    @won += 1
    @points += season.win_points
  } else if scored == conceded {
    @drawn += 1
    @points += season.draw_points
  } else {
    @lost += 1
  }
}
