// Loads a season as one League, and saves what a departure has changed in it.
import server/db { Tx }
import ./access { SeasonId, Secretary }
import ./fixture_rows
import ./league { League }
import ./seasons
import ./teams

// The league has no players, since only a merger needs any.
pub fn load(edit tx: Tx, id: SeasonId) -> League {
  League {
    season: seasons.find(edit tx, id),
    teams: teams.in_season(edit tx, id),
    fixtures: fixture_rows.in_season(edit tx, id),
  }
}

pub fn save(secretary: Secretary, edit tx: Tx, before: League, after: League) {
  for i, team in before.teams { teams.save(secretary, edit tx, team, after.teams[i]) }

  fixtures = access.writable_fixtures(secretary)
  for i, fixture in before.fixtures {
    fixture_rows.save(edit tx, fixtures, fixture, after.fixtures[i])
  }

  players = access.writable_players(secretary)
  for i, player in before.players { tx.save(players, player, after.players[i]) }
}
