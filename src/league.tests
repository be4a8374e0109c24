// Plays generated seasons, and checks the league's rules after each departure. The checks use only
// the fields of what they're given, and none of the code's helpers.
import ./access { AccountId, FieldId, FixtureId, PlayerId, SeasonId }
import ./changes { Change, Move, OtherTeam, Renumbering, Standing, TeamChanges, Transfer }
import ./draw
import ./schedule { Booking, Score }
import ./seasons { Percent, WalkoverGoals }
import ./standings { Line }

type TeamCount = Int where 2 <= it <= 7
type Small = Int where 0 <= it <= 3
type Pick = Int where 0 <= it <= 99

type Step =
  | play(Pick, Small, Small)
  | play_round(Small)
  | sign(Small, Pick)
  | withdraw(Pick)
  | merge(Pick, Pick)
  | call_off(Pick)
  | put_back_on(Pick)

// A match takes two hours, so one round's bookings may overlap the next's, touch them or be apart.
fn new_league(
  team_count: TeamCount,
  legs: draw.Legs,
  percent_to_stand: Percent,
  hours_a_round: Small = 2,
) -> League {
  season_id = SeasonId(1)
  pairings = draw.round_robin(team_count, legs)
  League {
    season: Season {
      id: season_id,
      name: "Spring",
      percent_to_stand,
      win_points: 5,
      draw_points: 2,
    },
    teams: List.filled_by(team_count, i => Team {
      id: TeamId(i),
      season_id,
      name: "Team {i}",
      captain_id: AccountId(1),
    }),
    fixtures: List.filled_by(pairings.size, i => Fixture {
      id: FixtureId(i),
      season_id,
      round: pairings[i].round,
      home_id: TeamId(pairings[i].home),
      away_id: TeamId(pairings[i].away),
      state: :scheduled,
      booking: booking_at(Moment.epoch() + 1h * hours_a_round * pairings[i].round),
    }),
  }
}

fn booking_at(starts_at: Moment) -> Booking {
  Booking { field_id: FieldId(1), referee_id: AccountId(1), starts_at, ends_at: starts_at + 2h }
}

// With so few numbers and days, most mergers have contests, and many of those are ties.
fn sign(edit players: List<Player>, team_id: TeamId, shirt: shirts.Shirt, day: Int) {
  if players.any(player => player.team_id == team_id and player.shirt == shirt) { return }
  id = PlayerId(players.size)
  players.push(Player {
    id,
    team_id,
    name: "Kim",
    shirt,
    registered_at: Moment.epoch() + 24h * day,
  })
}

test "the rules hold through any run of results, cancellations, withdrawals and mergers" (
  team_count: TeamCount,
  legs: draw.Legs,
  percent: Percent,
  hours_a_round: Small,
  walkover_goals: WalkoverGoals,
  steps: List<Step>,
) {
  var league = new_league(team_count, legs, percent, hours_a_round), players = List<Player>()
  if each(false, true) { league.season.walkover_goals = walkover_goals }
  var called_off = Set<FixtureId>()
  drawn = (team_count - 1) * legs
  for step in steps {
    active = league.teams.filter(team => team.status is :active).map(team => team.id)
    open = league.fixtures.filter(fixture => fixture.state is :scheduled)
    var before = copy league
    match step {
      :play(pick, home_goals, away_goals) => if not open.is_empty() {
        league.fixtures[open[pick % open.size].id.value].state =
          :played(Score { home_goals, away_goals })
      }
      :play_round(home_goals) => for fixture in open.filter(other => other.round == open[0].round) {
        league.fixtures[fixture.id.value].state = :played(Score { home_goals, away_goals: 1 })
      }
      :sign(shirt, pick) => for team in active {
        sign(edit players, team, shirt + 1, day: pick / (team.value + 1) % 3)
      }
      :withdraw(pick) => if not active.is_empty() {
        leaver = active[pick % active.size]
        ruling = league.withdraw(leaver)
        expect_fair_ruling(ruling, before, league, leaver, drawn)
        expect_fair_departure(before, league, leaver)
      }
      :merge(first, second) => if active.size >= 2 {
        joiner = active[first % active.size]
        host = active.filter(id => id != joiner)[second % (active.size - 1)]
        before.players =
          shirts.by_seniority(players.filter(player => [joiner, host].has(player.team_id)))
        league = copy before
        ruling = league.merge(joiner, host)
        expect_fair_ruling(ruling, before, league, joiner, drawn)
        expect_fair_departure(before, league, joiner, host)
        expect_fair_numbers(before.players, league.players, host)
        for player in replace(edit league.players, []) { players[player.id.value] = player }
      }
      :call_off(pick) => if not open.is_empty() {
        fixture = open[pick % open.size]
        if league.season.walkover_goals is not none and active.size > 2 {
          expect league.call_off(fixture.id.value) fails error.Error { status: 409, .. }
        } else {
          _ = league.call_off(fixture.id.value)
          called_off.add(fixture.id)
          expect_only_change(before, league, Fixture {
            ..fixture,
            state: :cancelled,
            booking: none,
          })
        }
      }
      :put_back_on(pick) => {
        off = before.fixtures.filter(fixture => fixture.state is :cancelled)
        if off.is_empty() { continue }
        fixture = off[pick % off.size]
        if [fixture.home_id, fixture.away_id].all(team => is_free(before, team, fixture.round)) {
          _ = league.put_back_on(fixture.id.value)
          expect called_off.swap_remove(fixture.id)
          expect_only_change(before, league, Fixture { ..fixture, state: :scheduled })
        } else {
          expect league.put_back_on(fixture.id.value) fails error.Error { status: 409, .. }
        }
      }
    }

    for id in called_off { expect league.fixtures[id.value].state is :cancelled }
    expect_playable(league, called_off)
    expect_table_adds_up(league)
    expect_table_in_order(league.standings())
    if league.season.walkover_goals is not none { expect_equal_matches(league, legs, called_off) }
  }
}

fn is_free(league: League, team: TeamId, round: Int) -> Bool {
  league.teams[team.value].status is :active
    and matches_of(league, team).all(fixture => fixture.round != round)
}

// No other match changes, nor the table, nor the ruling that any team would get.
fn expect_only_change(before: League, after: League, changed: Fixture) {
  var expected = copy before
  expected.fixtures[changed.id.value] = changed
  expect after == expected and after.standings() == before.standings()
  share = before.season.percent_to_stand
  for team in before.teams {
    expect repair.rule_on(after.fixtures, team.id, share)
      == repair.rule_on(before.fixtures, team.id, share)
  }
}

// The other two teams stay, so that the same departures are possible in any order.
test "with walkovers, three departures leave the same season in any order" (
  legs: draw.Legs,
  percent: Percent,
  scores: [Score?; 40],
  hosts: [Small; 3],
) {
  var start = new_league(5, legs, percent)
  start.season.walkover_goals = 3
  for i, edit fixture in start.fixtures {
    if scores[i] is some(score) { fixture.state = :played(score) }
  }

  endings = [[0, 1, 2], [0, 2, 1], [1, 0, 2], [1, 2, 0], [2, 0, 1], [2, 1, 0]].map(order => {
    var league = copy start, rulings = Map<Int, Ruling>()
    for team in order {
      rulings[team] = match hosts[team] {
        0 | 1 => league.withdraw(TeamId(team))
        else => league.merge(TeamId(team), TeamId(hosts[team] + 1))
      }

      expect_playable(league)
      expect_equal_matches(league, legs)
    }

    (rulings, league.fixtures, league.standings())
  })

  for ending in endings { expect ending == endings[0] }
}

// Each team that's left meets every other, in each leg, apart from those that were struck out. Only
// the last two can have called a match off, and it's lost anyway if one of them is struck out.
fn expect_equal_matches(league: League, legs: draw.Legs, called_off: Set<FixtureId> = Set()) {
  lines = league.standings()
  listed = lines.map(line => line.team_id)
  lost = league.fixtures.count(fixture => {
    called_off.has(fixture.id) and listed.has(fixture.home_id) and listed.has(fixture.away_id)
  })

  for line in lines.filter(each_line => each_line.status is :active) {
    to_come = matches_of(league, line.team_id).count(fixture => fixture.state is :scheduled)
    expect line.played + to_come == (lines.size - 1) * legs - lost
  }
}

// Generated scores are seldom close enough to need every tie-break, so this tries them all.
test "the table is in order after any three matches between three teams" {
  var league = new_league(3, 1, 50)
  for edit fixture in league.fixtures {
    fixture.state = :played(Score { home_goals: each(0..=2), away_goals: each(0..=2) })
  }

  expect_table_adds_up(league)
  expect_table_in_order(league.standings())
}

fn matches_of(league: League, team: TeamId) -> List<Fixture> {
  league.fixtures.filter(fixture => {
    (fixture.home_id == team or fixture.away_id == team) and fixture.state is not :cancelled
  })
}

fn expect_playable(league: League, called_off: Set<FixtureId> = Set()) {
  for fixture in league.fixtures {
    sides = [league.teams[fixture.home_id.value], league.teams[fixture.away_id.value]]
    expect fixture.home_id != fixture.away_id
    match fixture.state {
      :scheduled => expect sides.all(team => team.status is :active)
      :cancelled => {
        expect sides.any(team => team.status is not :active) or called_off.has(fixture.id)
        expect fixture.booking is none
      }
      :played(_) => expect sides.all(team => team.results != some(:voided))
      :voided(_) => expect sides.any(team => team.results == some(:voided))
      :walkover(score) => {
        expect sides.count(team => team.status is :active) == 1 and fixture.booking is none
        expect sides.count(team => team.results == some(:stand)) == 1
        for (team, goals) in [(sides[0], score.home_goals), (sides[1], score.away_goals)] {
          expect if team.status is :active {
            league.season.walkover_goals == goals
          } else {
            goals == 0
          }
        }
      }
    }
  }

  for team in league.teams {
    rounds = matches_of(league, team.id).map(fixture => fixture.round)
    expect Set.of(rounds).size == rounds.size
  }
}

fn expect_table_adds_up(league: League) {
  lines = league.standings()
  expect lines.map(line => line.team_id.value).sorted()
    == league.teams.filter(team => team.results != some(:voided)).map(team => team.id.value)
  expect lines.sum(line => line.won) == lines.sum(line => line.lost)
  for line in lines {
    goals: List<(Int, Int)> = matches_of(league, line.team_id).filter_map(fixture => {
      :played(score) | :walkover(score) = fixture.state else return none
      (home, away) = (Int(score.home_goals), Int(score.away_goals))
      if fixture.home_id == line.team_id { (home, away) } else { (away, home) }
    })

    expect line.played == goals.size and line.drawn == goals.count(pair => pair.0 == pair.1)
    expect line.won == goals.count(pair => pair.0 > pair.1)
    expect line.lost == goals.count(pair => pair.0 < pair.1)
    expect line.points == 5 * line.won + 2 * line.drawn
    expect (line.goals_for, line.goals_against)
      == (goals.sum(pair => pair.0), goals.sum(pair => pair.1))
    awards = matches_of(league, line.team_id).count(fixture => fixture.state is :walkover(_))
    expect line.walkovers == league.season.walkover_goals.map(_ => Int(awards))
    expect (line.position is none) == (league.teams[line.team_id.value].status is not :active)
  }
}

// Walks down the table as a reader would. A team keeps the position above it if they're level, and
// otherwise has the number of its row.
fn expect_table_in_order(lines: [Line]) {
  records = lines.map(line => (line.points, line.goals_for - line.goals_against, line.goals_for))
  for row, line in lines {
    if line.status is not :active {
      expect lines[row..].all(below => below.status is not :active)
    } else if row > 0 and records[row] == records[row - 1] {
      expect line.position == lines[row - 1].position
    } else {
      expect line.position == row + 1
      expect row == 0 or records[row] < records[row - 1]
    }
  }
}

// The bar was set on the day of the draw, whoever has left since.
fn expect_fair_ruling(ruling: Ruling, before: League, after: League, leaver: TeamId, drawn: Size) {
  played = matches_of(before, leaver).count(fixture => fixture.state is :played(_) | :voided(_))
  stands = played > 0 and played * 100 >= drawn * before.season.percent_to_stand
  expect ruling == Ruling { played, matches: drawn, results: if stands { :stand } else { :voided } }
  expect after.teams[leaver.value].results == ruling.results
}

fn expect_fair_departure(before: League, after: League, leaver: TeamId, host: TeamId? = none) {
  expect_only_clashes_released(before, after, host)
  everyone = changes.between(before, after)
  expect everyone.map(told => told.team_id) == after.teams.map(team => team.id)
  for told in everyone {
    expect_told_of_teams(told, leaver, host)
    expect_told_of_bookings(told, before.fixtures, after.fixtures)
    expect_told_of_players(told, before.players, after.players)
    expect_told_of_standing(told, before.standings(), after.standings())
    expect replayed(opponents(before, told.team_id), told.changes) == opponents(after, told.team_id)
    for change in told.changes {
      if change is :bye(lost) {
        expect matches_of(after, told.team_id).all(fixture => fixture.round != lost.round)
      }
    }
  }
}

// A match that's still on keeps its booking, unless it was handed to a host that's busy then.
fn expect_only_clashes_released(before: League, after: League, host: TeamId?) {
  own = host.map(id => matches_of(before, id)) else []
  busy = own.flat_map(fixture => booked_hours(after.fixtures[fixture.id.value]))
  for i, was in before.fixtures {
    now = after.fixtures[i]
    if now.state is :cancelled | :walkover(_) { continue }
    was_handed = (was.home_id, was.away_id) != (now.home_id, now.away_id)
    clashes = was_handed and booked_hours(was).any(hour => busy.has(hour))
    expect now.booking == if clashes { none } else { was.booking }
  }
}

fn booked_hours(fixture: Fixture) -> List<Moment> {
  booking = fixture.booking else return []
  [booking.starts_at, booking.starts_at + 1h]
}

// The two squads line up by seniority. Each player takes their own number if it's still there, and
// otherwise the lowest of those that nobody brought.
fn expect_fair_numbers(before: [Player], after: [Player], host: TeamId) {
  var spare = List.filled_by(shirts.highest_shirt, i => Int(i + 1)), taken = Set<Int>()
  spare.retain(number => before.all(player => player.shirt != number))
  expect after.size == before.size
  for player in before.sorted_by(other => (other.registered_at, other.id.value)) {
    shirt = if taken.has(player.shirt) { spare.remove(0) } else { player.shirt }
    taken.add(shirt)
    expect after.has(Player { ..player, team_id: host, shirt })
  }
}

fn expect_told_of_teams(told: TeamChanges, leaver: TeamId, host: TeamId?) {
  heard =
    told.changes.filter(change => change is :withdrew | :merged_into(_) | :joined_by(_) | :renamed)
  match host {
    none if told.team_id == leaver => expect heard == [:withdrew]
    some(team_id) if told.team_id == leaver => expect heard == [:merged_into(OtherTeam { team_id })]
    some(team_id) if told.team_id == team_id =>
      expect heard == [:joined_by(OtherTeam { team_id: leaver })]
    else => expect heard.is_empty()
  }
}

// Each booking that a team hears about is either still held or given as released, and never both.
fn expect_told_of_bookings(told: TeamChanges, before: [Fixture], after: [Fixture]) {
  for change in told.changes {
    if change is :bye(game)
        | :fixture_cancelled(game)
        | :result_voided(game)
        | :fixture_handed_over(game)
        | :fixture_taken_over(game)
        | :opponent_changed(game)
        | :walkover_awarded(game)
        | :walkover_conceded(game) {
      (was, now) = (before[game.fixture_id.value].booking, after[game.fixture_id.value].booking)
      expect game.released == if now == was { none } else { was }
    }
  }
}

// A team hears of its own players and of those it gains, and of nobody else's.
fn expect_told_of_players(told: TeamChanges, before: [Player], after: [Player]) {
  var due = List<Change>()
  for i, was in before {
    (now, player_id) = (after[i], was.id)
    if not [was.team_id, now.team_id].has(told.team_id) { continue }
    if now.team_id != was.team_id {
      due.push(:player_moved(Transfer { player_id, to_team_id: now.team_id }))
    }

    if now.shirt != was.shirt {
      due.push(:shirt_changed(Renumbering { player_id, from: was.shirt, to: now.shirt }))
    }
  }

  expect told.changes.filter(change => change is :player_moved(_) | :shirt_changed(_)) == due
}

// A team hears once if anything at all in its line of the table changed, and otherwise doesn't.
fn expect_told_of_standing(told: TeamChanges, before: [Line], after: [Line]) {
  (was, now) = (line_of(before, told.team_id), line_of(after, told.team_id))
  heard = told.changes.filter(change => change is :standing_changed(_))
  if was == now {
    expect heard.is_empty()
  } else {
    expect heard == [:standing_changed(Move { from: summary(was), to: summary(now) })]
  }
}

fn line_of(lines: [Line], team: TeamId) -> Line? { lines.first_where(line => line.team_id == team) }

fn summary(line: Line?) -> Standing? {
  found = try line
  Standing { position: found.position, played: found.played, points: found.points }
}

// A captain's diary, which has the opponent in each round whose match counts or is still to come.
fn opponents(league: League, team: TeamId) -> Map<Int, TeamId> {
  Map.of(matches_of(league, team).filter(fixture => fixture.state is not :voided(_)), fixture => {
    (fixture.round, if fixture.home_id == team { fixture.away_id } else { fixture.home_id })
  })
}

// The changes alone have to be enough to bring the diary up to date.
fn replayed(take diary: Map<Int, TeamId>, told: [Change]) -> Map<Int, TeamId> {
  var updated = diary
  for change in told {
    match change {
      :bye(game) | :fixture_cancelled(game) | :result_voided(game) | :fixture_handed_over(game) =>
        expect updated.swap_remove(game.round) == game.opponent_id
      :fixture_taken_over(game) | :opponent_changed(game) => {
        expect updated.has(game.round) == (change is :opponent_changed(_))
        updated[game.round] = game.opponent_id
      }
      :walkover_awarded(game) | :walkover_conceded(game) =>
        expect updated.get(game.round) == game.opponent_id
      else => {}
    }
  }

  updated
}
