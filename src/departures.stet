// The secretary records a departure. Each is one transaction, which loads the season, repairs it
// and saves the difference.
import error
import json { Json }
import url
import server/db { Tx }
import server/http
import server/verbs { Verbs }
import ./access { FixtureId, Secretary, TeamId }
import ./changes { TeamChanges }
import ./league { League }
import ./league_rows
import ./names { Name }
import ./notices
import ./repair { Ruling }
import ./rosters
import ./schedule { Booking, Fixture, is_in }
import ./shirts
import ./standings
import ./teams

pub fn add_routes(edit router: http.Router<access.Bearer>) {
  router.change("POST /teams/:id/withdrawal", record_withdrawal)
  router.change("POST /teams/:id/merger", record_merger)
}

data Release is Json { fixture_id: FixtureId, round: Int, booking: Booking }

data Report is Json {
  ruling: Ruling,
  standings: List<standings.Line>,
  teams: List<TeamChanges>,
  released: List<Release>,
}

fn record_withdrawal(
  secretary: Secretary,
  edit tx: Tx,
  id: TeamId,
  request: http.Request,
  body: http.Body,
) -> Report {
  check_has_no_query(request)
  check_is_empty(body)
  before = load_for_leaving(edit tx, id)
  var after = copy before
  ruling = after.withdraw(id)
  conclude(secretary, edit tx, id, ruling, before, after)
}

data Merger is Json { into_team_id: TeamId, name: Name? = none }

fn record_merger(
  secretary: Secretary,
  edit tx: Tx,
  id: TeamId,
  request: http.Request,
  merger: Merger,
) -> Report {
  check_has_no_query(request)
  var before = load_for_leaving(edit tx, id)
  host = before.teams.first_where(team => team.id == merger.into_team_id and team.id != id)
    else fail error.bad_request("A team can only join another in its season.", code: "not_a_host")
  host.check_is_active()

  before.players = rosters.by_seniority(edit tx, [id, merger.into_team_id])
  if before.players.size > shirts.highest_shirt {
    fail error.conflict(
      "The two teams have more players than there are numbers.",
      code: "too_many_players",
    )
  }

  var after = copy before
  ruling = after.merge(id, merger.into_team_id)
  if merger.name is some(name) {
    teams.check_name_is_free(before.teams.filter(team => team.id != merger.into_team_id), name)
    after.rename(merger.into_team_id, name)
  }

  conclude(secretary, edit tx, id, ruling, before, after)
}

// The library ignores what a handler doesn't read. A departure is final, so it mustn't go ahead
// when the secretary may have meant something else.
fn check_has_no_query(request: http.Request) {
  (_, query) = request.target().cut('?')
  parameters = url.parse_query(query else return)
  first = parameters.first() else return
  refusal = error.bad_request("A departure takes no query parameters.", code: "unexpected_query")
  fail error.with_field(refusal, first.name)
}

fn check_is_empty(body: http.Body) {
  if body.bytes.is_empty() { return }
  refusal = error.bad_request("A withdrawal takes no body.", code: "unexpected_body")
  fields = json.decode<Map<Text, json.RawJson>>(body.bytes) catch _ { fail refusal }
  if fields.keys().first() is some(name) { fail error.with_field(refusal, name) }
}

fn conclude(
  secretary: Secretary,
  edit tx: Tx,
  leaver: TeamId,
  ruling: Ruling,
  before: League,
  after: League,
) -> Report {
  league_rows.save(secretary, edit tx, before, after)
  told = changes.between(before, after)
  notices.send(secretary, edit tx, leaver, told)
  Report { ruling, standings: after.standings(), teams: told, released: releases(before, after) }
}

fn load_for_leaving(edit tx: Tx, id: TeamId) -> League {
  team = teams.find(edit tx, id)
  team.check_is_active()
  access.lock_season(edit tx, team.season_id)
  loaded = league_rows.load(edit tx, team.season_id)
  check_results_are_in(loaded.fixtures, id, Clock.now())
  loaded
}

// A departure is final. If a referee is merely late, it would call off a match that was played, and
// could void the team's season for want of that one result. And a result that was entered against a
// match that's still to come would count toward the team's share, and could never be removed.
pub fn check_results_are_in(fixtures: [Fixture], team: TeamId, now: Moment) {
  claim fails == any fixture in fixtures {
    is_in(team, fixture)
      and fixture.booking is some(booking)
      and if fixture.state is :scheduled {
        booking.starts_at <= now
      } else {
        booking.starts_at > now
      }
  }

  if fixtures.any(fixture => fixture.involves(team) and fixture.awaits_result(now)) {
    fail error.conflict(
      "One of the team's matches has kicked off. Enter its result, or release its booking.",
      code: "result_outstanding",
    )
  }

  if fixtures.any(fixture => fixture.involves(team) and fixture.has_early_result(now)) {
    fail error.conflict(
      "One of the team's matches has a result before kickoff. Remove that, or release its booking.",
      code: "result_before_kickoff",
    )
  }
}

fn releases(before: League, after: League) -> List<Release> {
  // It lists each booking that a fixture had and has lost, once, and nothing else.
  claim every release: Release {
    result.count_of(release)
      == range_list(0, before.fixtures.size).count(i => gives_up(before, after, i, release))
  }

  var released = List<Release>()
  for i, fixture in before.fixtures {
    invariant every release: Release {
      released.count_of(release) == range_list(0, i).count(j => gives_up(before, after, j, release))
    }

    if fixture.booking is some(booking) and after.fixtures[i].booking is none {
      released.push(Release { fixture_id: fixture.id, round: fixture.round, booking })
    }
  }

  released
}

spec fn gives_up(before: League, after: League, at: Int, release: Release) -> Bool {
  (some(was), some(now)) = (before.fixtures.get(at), after.fixtures.get(at)) else return false
  was.id == release.fixture_id
    and was.round == release.round
    and was.booking == release.booking
    and now.booking is none
}
