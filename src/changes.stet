// What each team is told of a departure. It comes from comparing the league before and after, so it
// says what was really done.
import json { Json }
import ./access { FixtureId, TeamId }
import ./league { League }
import ./schedule { Booking, Fixture, is_in }
import ./standings { Line }
import ./teams { Team }

// Notices are saved with these in them, so a case or a field has to keep its name.
pub type Change =
  | withdrew
  | result_voided(Match)
  | bye(Lost)                // The team's opponent has left, so it has the round off.
  | fixture_cancelled(Lost)  // The team itself has left.
  | standing_changed(Move)

pub Change is Json {
  tag = :member("type")
  is_saved = true
}

pub data Match { fixture_id: FixtureId, round: Int, opponent_id: TeamId }
pub data Lost { fixture_id: FixtureId, round: Int, opponent_id: TeamId, released: Booking? }

// Each is none if the team isn't in the table.
pub data Move { from: Standing?, to: Standing? }
pub data Standing { position: Int?, played: Int, points: Int }

pub data TeamChanges is Json { team_id: TeamId, name: Text, changes: List<Change> }

// Lists every team in the season, even one that has no changes.
pub fn between(before: League, after: League) -> List<TeamChanges> {
  (old_table, new_table) = (before.standings(), after.standings())
  List.filled_by(after.teams.size, index => {
    team = after.teams[index]
    var changes = of_team(before.teams[index], team)
    for i, fixture in before.fixtures {
      if of_fixture(team, fixture, after.fixtures[i]) is some(change) { changes.push(change) }
    }

    move = Move { from: standing(old_table, team.id), to: standing(new_table, team.id) }
    if move.from != move.to { changes.push(:standing_changed(move)) }
    TeamChanges { team_id: team.id, name: team.name, changes }
  })
}

fn of_team(before: Team, after: Team) -> List<Change> {
  if before.status == after.status { return [] }
  [:withdrew]
}

fn of_fixture(team: Team, before: Fixture, after: Fixture) -> Change? {
  // A team hears of each of its fixtures that changed, and of no other.
  claim (result is not none) == (is_in(team.id, before) and before != after)

  if before == after or not before.involves(team.id) { return none }
  (fixture_id, round, opponent_id) = (before.id, before.round, before.opponent_of(team.id))
  if after.state is :voided(_) {
    return :result_voided(Match { fixture_id, round, opponent_id })
  }

  lost = Lost { fixture_id, round, opponent_id, released: before.booking }
  if team.is_active() { :bye(lost) } else { :fixture_cancelled(lost) }
}

fn standing(lines: [Line], team: TeamId) -> Standing? {
  line = try lines.first_where(each_line => each_line.team_id == team)
  Standing { position: line.position, played: line.played, points: line.points }
}
