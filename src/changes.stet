// What each team is told of a departure. It comes from comparing the league before and after, so it
// says what was really done.
import json { Json }
import ./access { FixtureId, PlayerId, TeamId }
import ./league { League }
import ./schedule { Booking, Fixture, is_in }
import ./shirts { Player }
import ./standings { Line }
import ./teams { Team }

// Notices are saved with these in them, so a case or a field has to keep its name.
pub type Change =
  | withdrew
  | merged_into(OtherTeam)
  | joined_by(OtherTeam)
  | renamed
  | result_voided(Match)
  | bye(Lost)                // The team's opponent has left, so it has the round off.
  | fixture_cancelled(Lost)  // The team itself has left.
  | fixture_handed_over(Match)
  | fixture_taken_over(Match)
  | opponent_changed(Match)  // This names the new opponent.
  | player_moved(Transfer)
  | shirt_changed(Renumbering)
  | standing_changed(Move)

pub Change is Json {
  tag = :member("type")
  is_saved = true
}

pub data OtherTeam { team_id: TeamId }
pub data Transfer { player_id: PlayerId, to_team_id: TeamId }
pub data Renumbering { player_id: PlayerId, from: Int, to: Int }
pub data Match { fixture_id: FixtureId, round: Int, opponent_id: TeamId }
pub data Lost { fixture_id: FixtureId, round: Int, opponent_id: TeamId, released: Booking? }

// Each is none if the team isn't in the table.
pub data Move { from: Standing?, to: Standing? }
pub data Standing { position: Int?, played: Int, points: Int }

pub data TeamChanges is Json { team_id: TeamId, name: Text, changes: List<Change> }

// Lists every team in the season, even one that has no changes.
pub fn between(before: League, after: League) -> List<TeamChanges> {
  (old_table, new_table) = (before.standings(), after.standings())
  List.filled_by(after.teams.size, index => {
    team = after.teams[index]
    var changes = List<Change>()
    for i, other in before.teams { changes += of_team(team.id, other, after.teams[i]) }
    for i, fixture in before.fixtures {
      if of_fixture(team, fixture, after.fixtures[i]) is some(change) { changes.push(change) }
    }

    for i, player in before.players { changes += of_player(team.id, player, after.players[i]) }

    move = Move { from: standing(old_table, team.id), to: standing(new_table, team.id) }
    if move.from != move.to { changes.push(:standing_changed(move)) }
    TeamChanges { team_id: team.id, name: team.name, changes }
  })
}

fn of_team(team: TeamId, before: Team, after: Team) -> List<Change> {
  if before == after { return [] }
  if after.merged_into_id == team { return [:joined_by(OtherTeam { team_id: after.id })] }
  if after.id != team { return [] }
  if after.merged_into_id is some(host) { return [:merged_into(OtherTeam { team_id: host })] }
  if after.is_active() { [:renamed] } else { [:withdrew] }
}

fn of_fixture(team: Team, before: Fixture, after: Fixture) -> Change? {
  // A team hears of each of its fixtures that changed, and of no other.
  claim (result is not none)
    == ((is_in(team.id, before) or is_in(team.id, after)) and before != after)

  (was_in, is_now_in) = (before.involves(team.id), after.involves(team.id))
  if not (was_in or is_now_in) or before == after { return none }

  opponent_id = if is_now_in { after.opponent_of(team.id) } else { before.opponent_of(team.id) }
  game = Match { fixture_id: before.id, round: before.round, opponent_id }
  if not was_in { return :fixture_taken_over(game) }
  if not is_now_in { return :fixture_handed_over(game) }
  if after.state is :scheduled { return :opponent_changed(game) }
  if after.state is :voided(_) { return :result_voided(game) }

  lost = Lost { fixture_id: before.id, round: before.round, opponent_id, released: before.booking }
  if team.is_active() { :bye(lost) } else { :fixture_cancelled(lost) }
}

// Both a player's old team and their new one are told.
fn of_player(team: TeamId, before: Player, after: Player) -> List<Change> {
  var changes = List<Change>()
  if team != before.team_id and team != after.team_id { return changes }
  if before.team_id != after.team_id {
    changes.push(:player_moved(Transfer { player_id: after.id, to_team_id: after.team_id }))
  }

  if before.shirt != after.shirt {
    changes.push(:shirt_changed(Renumbering {
      player_id: after.id,
      from: before.shirt,
      to: after.shirt,
    }))
  }

  changes
}

fn standing(lines: [Line], team: TeamId) -> Standing? {
  line = try lines.first_where(each_line => each_line.team_id == team)
  Standing { position: line.position, played: line.played, points: line.points }
}
