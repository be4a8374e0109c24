// A season as one value, and the departures that change it. Nothing here reads or saves anything.
import ./access { TeamId }
import ./repair { Ruling }
import ./schedule { Fixture, is_sound }
import ./seasons { Season }
import ./shirts { Player }
import ./standings
import ./teams { Team }

// A departure changes these lists' items where they are, and never adds, drops or reorders any. So
// an item of the league before it pairs with the one at the same index afterward.
pub data League {
  season: Season,
  teams: List<Team>,
  fixtures: List<Fixture>,
  players: List<Player> = [],  // Only those of two teams that are merging.
}

pub fn League.standings(self) -> List<standings.Line> { standings.of(@season, @teams, @fixtures) }

fn League.team(self, id: TeamId) -> edit Team {
  @teams.first_where(team => team.id == id) else panic("a league has all of its season's teams")
}

pub fn League.withdraw(edit self, id: TeamId) -> Ruling {
  claim result == repair.rule_on(old @fixtures, id, @season.percent_to_stand)
  claim @fixtures == repair.withdraw(old @fixtures, id, result.results)
  claim if is_sound(old @fixtures) { is_sound(@fixtures) }

  ruling = repair.rule_on(@fixtures, id, @season.percent_to_stand)
  @fixtures = repair.withdraw(@fixtures, id, ruling.results)
  edit team = @team(id)
  team.status = :withdrawn
  team.results = ruling.results
  ruling
}

// The host carries on with its own record. The joiner leaves as if it had withdrawn, once the host
// has taken its players and the matches that it can.
pub fn League.merge(edit self, joiner: TeamId, host: TeamId) -> Ruling {
  require joiner != host, @players.size <= shirts.highest_shirt

  // Handing matches over mustn't make the joiner's share of played ones look larger.
  claim result == repair.rule_on(old @fixtures, joiner, @season.percent_to_stand)
  claim @fixtures
    == repair.withdraw(repair.hand_over(old @fixtures, joiner, host), joiner, result.results)
  claim if is_sound(old @fixtures) { is_sound(@fixtures) }
  claim @players == shirts.settle(old @players).map(player => Player { ..player, team_id: host })

  ruling = repair.rule_on(@fixtures, joiner, @season.percent_to_stand)
  @fixtures = repair.withdraw(repair.hand_over(@fixtures, joiner, host), joiner, ruling.results)
  @players = shirts.settle(@players).map(player => Player { ..player, team_id: host })
  edit team = @team(joiner)
  team.status = :merged
  team.results = ruling.results
  team.merged_into_id = host
  ruling
}

pub fn League.rename(edit self, id: TeamId, name: Str) { @team(id).name = name }
