// The secretary enters teams in a season, and says who captains each.
import error
import json { Json }
import sql { Row }
import server/db { Tx }
import server/http { Created }
import server/row
import server/verbs { Verbs }
import ./access { AccountId, Reader, SeasonId, Secretary, TeamId }
import ./accounts
import ./names { Name }
import ./repair { Verdict }
import ./schedule { Fixture }
import ./seasons

pub fn add_routes(edit router: http.Router<access.Bearer>) {
  router.change("POST /seasons/:id/teams", add_team)
  router.query("GET /seasons/:id/teams", list_teams)
  router.change("PUT /teams/:id/captain", replace_captain)
}

// A departure works on a whole season at once, so a season's size needs a limit.
pub const max_teams = 64

pub type Status = active | withdrawn | merged
pub Status is Json
pub Status is Row

pub data Team is Json, Row {
  id: TeamId,
  season_id: SeasonId,
  name: Text,
  captain_id: AccountId,
  status: Status = :active,
  results: Verdict? = none,  // A team has this once it has left.
  merged_into_id: TeamId? = none,
}

pub fn Team.is_active(self) -> Bool { @status is :active }

pub fn Team.check_is_active(self) {
  if not @is_active() {
    fail error.conflict("That team has left the league.", code: "team_has_left")
  }
}

pub fn find(edit tx: Tx, id: TeamId) -> Team { error.found(tx.find<Team>(access.teams(), id)) }

pub fn check_both_are_active(edit tx: Tx, fixture: Fixture) {
  for id in [fixture.home_id, fixture.away_id] { find(edit tx, id).check_is_active() }
}

// Returns them in the order in which they were entered.
pub fn in_season(edit tx: Tx, id: SeasonId) -> List<Team> {
  tx.all<Team>("select * from {access.teams()} where season_id = {id} order by id")
}

pub fn save(secretary: Secretary, edit tx: Tx, before: Team, after: Team) {
  rows = access.writable_teams(secretary)
  tx.save(rows, before, after)
  if after.name != before.name {
    tx.must_change("update {rows} set name_key = {names.key(after.name)} where id = {after.id}")
  }
}

data NewTeam is Json { name: Name, captain_id: AccountId }

fn add_team(secretary: Secretary, edit tx: Tx, id: SeasonId, new: NewTeam) -> Created<Team> {
  entered = in_season(edit tx, seasons.find(edit tx, id).id)
  seasons.check_is_not_drawn(edit tx, id)
  if entered.size >= max_teams {
    fail error.conflict("The season is full.", code: "season_full")
  }

  check_name_is_free(entered, new.name)
  check_is_captain(secretary, edit tx, new.captain_id)

  // If a rival has taken the name since, `on conflict` makes this run again, and so be refused
  // above.
  Created(row.required(tx.execute_one<Team>("""
    insert into {access.writable_teams(secretary)} (season_id, name, name_key, captain_id)
    values ({id}, {new.name}, {names.key(new.name)}, {new.captain_id})
    on conflict (season_id, name_key) do nothing returning *
    """)))
}

// Teams are compared by their names, and not by their stored `name_key`, which an older rule may
// have made. That column is only there for its unique index, which stops two requests that race for
// a name.
pub fn check_name_is_free(others: [Team], name: Name) {
  if others.any(team => names.key(team.name) == names.key(name)) {
    fail error.conflict("A team in this season has that name.", code: "name_taken")
  }
}

fn check_is_captain(secretary: Secretary, edit tx: Tx, id: AccountId) {
  is_captain = accounts.has_role(secretary, edit tx, id, :captain)
  error.check(is_captain, "That isn't a captain's account.", code: "not_a_captain")
}

fn list_teams(_: Reader, edit tx: Tx, id: SeasonId) -> List<Team> {
  in_season(edit tx, seasons.find(edit tx, id).id)
}

data NewCaptain is Json { captain_id: AccountId }

fn replace_captain(secretary: Secretary, edit tx: Tx, id: TeamId, new: NewCaptain) -> Team {
  team = find(edit tx, id)
  check_is_captain(secretary, edit tx, new.captain_id)
  changed = Team { ..copy team, captain_id: new.captain_id }
  save(secretary, edit tx, team, changed)
  changed
}
