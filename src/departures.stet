// The secretary records a departure. Each is one transaction, which loads the season, repairs it
// and saves the difference.
import error
import json { Json }
import server/db { Tx }
import server/http
import server/verbs { Verbs }
import ./access { FixtureId, Secretary, TeamId }
import ./changes { TeamChanges }
import ./fixture_rows
import ./league { League }
import ./notices
import ./repair { Ruling }
import ./schedule { Booking }
import ./seasons
import ./standings
import ./teams { Team }

pub fn add_routes(edit router: http.Router<Text>) {
  router.change("POST /teams/:id/withdrawal", record_withdrawal)
}

data Release is Json { fixture_id: FixtureId, round: Int, booking: Booking }

data Report is Json {
  ruling: Ruling,
  standings: List<standings.Line>,
  teams: List<TeamChanges>,
  released: List<Release>,
}

fn record_withdrawal(secretary: Secretary, edit tx: Tx, id: TeamId) -> Report {
  before = load_for_leaving(edit tx, teams.find(edit tx, id))
  var after = copy before
  ruling = after.withdraw(id)
  save(secretary, edit tx, before, after)
  told = changes.between(before, after)
  notices.send(secretary, edit tx, id, told)
  Report { ruling, standings: after.standings(), teams: told, released: releases(before, after) }
}

fn load_for_leaving(edit tx: Tx, team: Team) -> League {
  team.check_is_active()
  fixtures = fixture_rows.in_season(edit tx, team.season_id)

  // A departure is final. If a referee is merely late, it would call off a match that was played,
  // and could void the team's season for want of that one result.
  now = Clock.now()
  if fixtures.any(fixture => fixture.involves(team.id) and fixture.awaits_result(now)) {
    fail error.conflict(
      "One of the team's matches has kicked off. Enter its result, or release its booking.",
      code: "result_outstanding",
    )
  }

  League {
    season: seasons.find(edit tx, team.season_id),
    teams: teams.in_season(edit tx, team.season_id),
    fixtures,
  }
}

fn save(secretary: Secretary, edit tx: Tx, before: League, after: League) {
  for i, team in before.teams {
    tx.save(access.writable_teams(secretary), team, after.teams[i])
  }

  fixtures = access.writable_fixtures(secretary)
  for i, fixture in before.fixtures {
    fixture_rows.save(edit tx, fixtures, fixture, after.fixtures[i])
  }
}

fn releases(before: League, after: League) -> List<Release> {
  var released = List<Release>()
  for i, fixture in before.fixtures {
    if fixture.booking is some(booking) and after.fixtures[i].booking is none {
      released.push(Release { fixture_id: fixture.id, round: fixture.round, booking })
    }
  }

  released
}
