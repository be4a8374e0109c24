// What each team is told of a departure. It comes from comparing the league before and after, so it
// says what was really done.
import json { Json }
import ./access { FixtureId, PlayerId, TeamId }
import ./league { League }
import ./schedule { Booking, Fixture, is_in }
import ./shirts { Player }
import ./standings { Line }
import ./teams { Team }

// Notices are saved with these in them, so a case or a field has to keep its name.
pub type Change =
  | withdrew
  | merged_into(OtherTeam)
  | joined_by(OtherTeam)
  | renamed
  | result_voided(Match)
  | bye(Match)                // The team's opponent has left, so it has the round off.
  | fixture_cancelled(Match)  // The team itself has left.
  | fixture_handed_over(Match)
  | fixture_taken_over(Match)
  | opponent_changed(Match)  // This names the new opponent.
  | player_moved(Transfer)
  | shirt_changed(Renumbering)
  | standing_changed(Move)
  | walkover_awarded(Match)
  | walkover_conceded(Match)

pub Change is Json {
  tag = :member("type")
  is_saved = true
}

pub data OtherTeam { team_id: TeamId }
pub data Transfer { player_id: PlayerId, to_team_id: TeamId }
pub data Renumbering { player_id: PlayerId, from: Int, to: Int }

// `released` is the booking that the match lost in this departure.
pub data Match { fixture_id: FixtureId, round: Int, opponent_id: TeamId, released: Booking? }

// Each is none if the team isn't in the table.
pub data Move { from: Standing?, to: Standing? }
pub data Standing { position: Int?, played: Int, points: Int }

pub data TeamChanges is Json { team_id: TeamId, name: Text, changes: List<Change> }

// Lists every team in the season, even one that has no changes.
pub fn between(before: League, after: League) -> List<TeamChanges> {
  claim result.size == after.teams.size
  claim every i, team in after.teams {
    result[i].team_id == team.id
      and result[i].name == team.name
      and is_told_all(
        result[i].changes,
        team,
        before,
        after,
        move_of(team.id, before.standings(), after.standings()),
      )
  }

  (old_table, new_table) = (before.standings(), after.standings())
  after.teams.map(team => TeamChanges {
    team_id: team.id,
    name: team.name,
    changes: told_to(team, before, after, move_of(team.id, old_table, new_table)),
  })
}

// A team hears of each change to its fixtures, results, players and standing, and of none that
// didn't happen or that's another team's.
spec fn is_told_all(told: [Change], team: Team, before: League, after: League, move: Move) -> Bool {
  every change: Change {
    is_about_a_team(change)
      or told.has(change)
        == ((any i in 0..before.fixtures.size {
          i < after.fixtures.size
            and tells_of_fixture(change, team, before.fixtures[i], after.fixtures[i])
        })
          or (any i in 0..before.players.size {
            i < after.players.size
              and tells_of_player(change, team.id, before.players[i], after.players[i])
          })
          or (change == :standing_changed(move) and move.from != move.to))
  }
}

spec fn is_about_a_team(change: Change) -> Bool {
  change is :withdrew | :merged_into(_) | :joined_by(_) | :renamed
}

fn told_to(team: Team, before: League, after: League, move: Move) -> List<Change> {
  claim is_told_all(result, team, before, after, move)

  var changes = List<Change>()
  for i, other in before.teams {
    invariant every change in changes { is_about_a_team(change) }

    changes += of_team(team.id, other, after.teams[i])
  }

  spec of_teams = changes
  for i, fixture in before.fixtures {
    invariant i <= after.fixtures.size
    invariant every change: Change {
      changes.has(change)
        == (of_teams.has(change) or any j in 0..i {
          tells_of_fixture(change, team, before.fixtures[j], after.fixtures[j])
        })
    }

    if of_fixture(team, fixture, after.fixtures[i]) is some(change) { changes.push(change) }
  }

  spec of_fixtures = changes
  for i, player in before.players {
    invariant i <= after.players.size
    invariant every change: Change {
      changes.has(change)
        == (of_fixtures.has(change) or any j in 0..i {
          tells_of_player(change, team.id, before.players[j], after.players[j])
        })
    }

    changes += of_player(team.id, player, after.players[i])
  }

  if move.from != move.to { changes.push(:standing_changed(move)) }
  changes
}

fn of_team(team: TeamId, before: Team, after: Team) -> List<Change> {
  if before == after { return [] }
  if after.merged_into_id == team { return [:joined_by(OtherTeam { team_id: after.id })] }
  if after.id != team { return [] }
  if after.merged_into_id is some(host) { return [:merged_into(OtherTeam { team_id: host })] }
  if after.is_active() { [:renamed] } else { [:withdrew] }
}

fn of_fixture(team: Team, before: Fixture, after: Fixture) -> Change? {
  // A team hears of each of its fixtures that changed, and of no other.
  claim (result is not none)
    == ((is_in(team.id, before) or is_in(team.id, after)) and before != after)
  claim every change: Change {
    (result == change) == tells_of_fixture(change, team, before, after)
  }

  (was_in, is_now_in) = (before.involves(team.id), after.involves(team.id))
  if not (was_in or is_now_in) or before == after { return none }

  opponent_id = if is_now_in { after.opponent_of(team.id) } else { before.opponent_of(team.id) }
  released = if after.booking is none { before.booking } else { none }
  game = Match { fixture_id: before.id, round: before.round, opponent_id, released }
  if not was_in { return :fixture_taken_over(game) }
  if not is_now_in { return :fixture_handed_over(game) }

  match after.state {
    :scheduled => :opponent_changed(game)
    :voided(_) => :result_voided(game)
    :cancelled => if team.is_active() { :bye(game) } else { :fixture_cancelled(game) }
    :walkover(_) => if team.is_active() {
      :walkover_awarded(game)
    } else {
      :walkover_conceded(game)
    }
    :played(_) => panic("a departure neither enters a result nor changes one that stands")
  }
}

spec fn tells_of_fixture(change: Change, team: Team, before: Fixture, after: Fixture) -> Bool {
  (was_in, is_now_in) = (is_in(team.id, before), is_in(team.id, after))
  is_kept = was_in and is_now_in and before != after
  old_game = Match {
    fixture_id: before.id,
    round: before.round,
    opponent_id: other_side(team.id, before),
    released: if after.booking is none { before.booking } else { none },
  }

  game = Match { ..old_game, opponent_id: other_side(team.id, after) }
  match change {
    :fixture_taken_over(told) => is_now_in and not was_in and told == game
    :fixture_handed_over(told) => was_in and not is_now_in and told == old_game
    :opponent_changed(told) => is_kept and after.state is :scheduled and told == game
    :result_voided(told) => is_kept and after.state is :voided(_) and told == game
    :bye(told) => is_kept and after.state is :cancelled and team.status is :active and told == game
    :fixture_cancelled(told) =>
      is_kept and after.state is :cancelled and team.status is not :active and told == game
    :walkover_awarded(told) =>
      is_kept and after.state is :walkover(_) and team.status is :active and told == game
    :walkover_conceded(told) =>
      is_kept and after.state is :walkover(_) and team.status is not :active and told == game
    else => false
  }
}

spec fn other_side(team: TeamId, fixture: Fixture) -> TeamId {
  if team == fixture.home_id { fixture.away_id } else { fixture.home_id }
}

// Both a player's old team and their new one are told.
fn of_player(team: TeamId, before: Player, after: Player) -> List<Change> {
  claim every change: Change {
    result.has(change) == tells_of_player(change, team, before, after)
  }

  var changes = List<Change>()
  if team != before.team_id and team != after.team_id { return changes }
  if before.team_id != after.team_id {
    changes.push(:player_moved(Transfer { player_id: after.id, to_team_id: after.team_id }))
  }

  if before.shirt != after.shirt {
    changes.push(:shirt_changed(Renumbering {
      player_id: after.id,
      from: before.shirt,
      to: after.shirt,
    }))
  }

  changes
}

spec fn tells_of_player(change: Change, team: TeamId, before: Player, after: Player) -> Bool {
  (team == before.team_id or team == after.team_id) and match change {
    :player_moved(told) => told.player_id == after.id
      and told.to_team_id == after.team_id
      and after.team_id != before.team_id
    :shirt_changed(told) => told.player_id == after.id
      and told.from == before.shirt
      and told.to == after.shirt
      and told.from != told.to
    else => false
  }
}

fn move_of(team: TeamId, old_table: [Line], new_table: [Line]) -> Move {
  claim is_standing_in(old_table, team, result.from) and is_standing_in(new_table, team, result.to)

  Move { from: standing(old_table, team), to: standing(new_table, team) }
}

spec fn is_standing_in(lines: [Line], team: TeamId, found: Standing?) -> Bool {
  told = found else return every line in lines { line.team_id != team }
  any line in lines {
    line.team_id == team
      and (line.position, line.played, line.points) == (told.position, told.played, told.points)
  }
}

fn standing(lines: [Line], team: TeamId) -> Standing? {
  line = try lines.first_where(each_line => each_line.team_id == team)
  Standing { position: line.position, played: line.played, points: line.points }
}
