// A season as one value, and the departures that change it. Nothing here reads or saves anything.
import ./access { TeamId }
import ./repair { Ruling }
import ./schedule { Fixture }
import ./seasons { Season }
import ./standings
import ./teams { Team }

// A departure changes these lists' items where they are, and never adds, drops or reorders any. So
// an item of the league before it pairs with the one at the same index afterward.
pub data League { season: Season, teams: List<Team>, fixtures: List<Fixture> }

pub fn League.standings(self) -> List<standings.Line> { standings.of(@season, @teams, @fixtures) }

fn League.team(self, id: TeamId) -> edit Team {
  @teams.first_where(team => team.id == id) else panic("a league has all of its season's teams")
}

pub fn League.withdraw(edit self, id: TeamId) -> Ruling {
  ruling = repair.rule_on(@fixtures, id, @season.percent_to_stand)
  @fixtures = repair.withdraw(@fixtures, id, ruling.results)
  edit team = @team(id)
  team.status = :withdrawn
  team.results = ruling.results
  ruling
}
