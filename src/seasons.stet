// A season is one competition, with its own teams, fixtures and rules.
import error
import json { Json }
import sql { Row }
import server/db { Page, Tx }
import server/http { Created }
import server/owned
import server/verbs { Verbs }
import ./access { Reader, SeasonId, Secretary }
import ./names { Name }

pub fn add_routes(edit router: http.Router<access.Bearer>) {
  router.change("POST /seasons", add_season)
  router.read("GET /seasons", list_seasons)
  router.change("PUT /seasons/:id/walkovers", set_walkovers)
  router.change("DELETE /seasons/:id/walkovers", turn_off_walkovers)
}

pub type Percent = Int where 0 <= it <= 100
pub type Points = Int where 0 <= it <= 100
pub type WalkoverGoals = Int where 1 <= it <= 99

pub data Season is Json, Row {
  id: SeasonId,
  name: Text,
  // A team that leaves must have played this much for its results to stand.
  percent_to_stand: Percent,
  win_points: Points,
  draw_points: Points,
  walkover_goals: WalkoverGoals? = none,  // A season without this awards no walkovers.
}

data NewSeason is Json {
  name: Name,
  percent_to_stand: Percent = 50,
  win_points: Points = 3,
  draw_points: Points = 1,
  walkover_goals: WalkoverGoals? = none,
}

fn add_season(secretary: Secretary, edit tx: Tx, new: NewSeason) -> Created<Season> {
  error.check(new.draw_points <= new.win_points, "A draw can't be worth more than a win.")
  season = tx.execute_one<Season>("""
    insert into {access.writable_seasons(secretary)}
      (name, name_key, percent_to_stand, win_points, draw_points, walkover_goals)
    values
      ({new.name}, {names.key(new.name)}, {new.percent_to_stand}, {new.win_points}, {new.draw_points},
        {new.walkover_goals})
    on conflict (name_key) do nothing returning *
    """)

  Created(season else fail error.conflict("A season has that name.", code: "name_taken"))
}

fn list_seasons(_: Reader, paging: owned.Wanted<100>) -> Page<Season> {
  db.page<Season>(access.seasons(), "id", paging.page())
}

data Walkovers is Json { walkover_goals: WalkoverGoals }

fn set_walkovers(secretary: Secretary, edit tx: Tx, id: SeasonId, new: Walkovers) -> Season {
  change_walkovers(secretary, edit tx, id, new.walkover_goals)
}

fn turn_off_walkovers(secretary: Secretary, edit tx: Tx, id: SeasonId) {
  _ = change_walkovers(secretary, edit tx, id, none)
}

fn change_walkovers(
  secretary: Secretary,
  edit tx: Tx,
  id: SeasonId,
  walkover_goals: WalkoverGoals?,
) -> Season {
  season = find(edit tx, id)
  check_rules_are_open(edit tx, id)
  if walkover_goals is not none { check_matches_are_equal(edit tx, id) }
  changed = Season { ..copy season, walkover_goals }
  tx.save(access.writable_seasons(secretary), season, changed)
  changed
}

// Every departure that changes a season's fixtures has to be under the same rules. A team that was
// drawn always stays in a fixture, since a joiner keeps its match against its host.
fn check_rules_are_open(edit tx: Tx, id: SeasonId) {
  leaver = tx.one<Int>("""
    select team.id from {access.teams()}
    where team.season_id = {id} and team.status <> 'active' and exists (
      select 1 from {access.fixtures()} where fixture.home_id = team.id or fixture.away_id = team.id)
    limit 1
    """)

  if leaver is not none {
    fail error.conflict("A team that was in the draw has left.", code: "rules_are_fixed")
  }
}

// The third-team rule (NOTES.md, rule 12): a match that's called off costs two teams one each,
// which only matters if there's a third. `League.call_off` has the same rule for when walkovers are
// chosen first. Here it's in SQL, so that choosing them doesn't load thousands of fixtures.
fn check_matches_are_equal(edit tx: Tx, id: SeasonId) {
  called_off = tx.one<Int>("""
    select fixture.id from {access.fixtures()}
    where fixture.season_id = {id} and fixture.status = 'cancelled' and exists (
      select 1 from {access.teams()}
      where team.season_id = {id} and team.status = 'active'
        and team.id not in (fixture.home_id, fixture.away_id))
    limit 1
    """)

  if called_off is not none {
    fail error.conflict(
      "A match has been called off, so walkovers couldn't keep the teams on equal matches.",
      code: "unequal_matches",
    )
  }
}

pub fn find(edit tx: Tx, id: SeasonId) -> Season {
  error.found(tx.find<Season>(access.seasons(), id))
}

pub fn check_is_not_drawn(edit tx: Tx, id: SeasonId) {
  if tx.one<Int>("select id from {access.fixtures()} where season_id = {id} limit 1") is not none {
    fail error.conflict("The season's fixtures have been drawn.", code: "already_drawn")
  }
}
