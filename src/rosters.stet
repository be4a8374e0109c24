// Captains keep their teams' rosters.
import error
import json { Json }
import sql
import server/db { Tx }
import server/http { Created }
import server/row
import server/verbs { Verbs }
import ./access { Caller, PlayerId, Players, Reader, TeamId }
import ./names { Name }
import ./shirts { Player, Shirt }
import ./teams

pub fn add_routes(edit router: http.Router<access.Bearer>) {
  router.query("GET /teams/:id/players", list_players)
  router.change("POST /teams/:id/players", add_player)
  router.change("PATCH /players/:id", edit_player)
  router.change("DELETE /players/:id", remove_player)
}

pub fn by_seniority(edit tx: Tx, team_ids: [TeamId]) -> List<Player> {
  claim if succeeds { shirts.is_by_seniority(result) }

  shirts.by_seniority(
    tx.all<Player>("select * from {access.players()} where team_id = any({team_ids})")
  )
}

fn of_team(edit tx: Tx, id: TeamId) -> List<Player> {
  tx.all<Player>("select * from {access.players()} where team_id = {id} order by shirt")
}

fn list_players(_: Reader, edit tx: Tx, id: TeamId) -> List<Player> {
  of_team(edit tx, teams.find(edit tx, id).id)
}

fn writable_roster(caller: Caller, edit tx: Tx, id: TeamId) -> sql.Writable<Players, sql.Everyone> {
  team = teams.find(edit tx, id)
  roster = access.writable_roster(caller, team.id, team.captain_id)
  team.check_is_active()
  access.lock_team(edit tx, id)
  roster
}

fn check_shirt_is_free(edit tx: Tx, team: TeamId, shirt: Shirt) {
  if of_team(edit tx, team).any(player => player.shirt == shirt) {
    fail error.conflict("A player in this team wears that number.", code: "shirt_taken")
  }
}

fn check_backdating(caller: Caller, registered_at: Moment) {
  access.check_may_backdate(caller)
  error.check(registered_at <= Clock.now(), "A registration can't be dated in the future.")
}

data NewPlayer is Json { name: Name, shirt: Shirt, registered_at: Moment? = none }

fn add_player(caller: Caller, edit tx: Tx, id: TeamId, new: NewPlayer) -> Created<Player> {
  roster = writable_roster(caller, edit tx, id)
  if new.registered_at is some(moment) { check_backdating(caller, moment) }
  check_shirt_is_free(edit tx, id, new.shirt)

  Created(row.required(tx.execute_one<Player>("""
    insert into {roster} (team_id, name, shirt, registered_at)
    values ({id}, {new.name}, {new.shirt}, coalesce({new.registered_at}, now())) returning *
    """)))
}

// The name is plain Text, since an edit may send back a stored one that would be refused today.
data PlayerEdit { name: Text? = none, shirt: Shirt? = none, registered_at: Moment? = none }
PlayerEdit is Json { null_is_none = false }

fn edit_player(
  caller: Caller,
  edit tx: Tx,
  id: PlayerId,
  body: http.Later<json.Doc>,
  wanted: PlayerEdit,
) -> Player {
  stored = tx.find<Player>(access.players(), id)

  // Any name but the stored one is read again, as a Name. Other routes refuse a bad name before
  // their handlers run, so here too its 400 comes before a 404 or a 403.
  is_renamed = wanted.name is not none and wanted.name != stored?.name
  new_name: Name? = if is_renamed { body.read().at("name").decode<Name>() } else { none }

  player = error.found(stored)
  roster = writable_roster(caller, edit tx, player.team_id)
  var edited = copy player
  if new_name is some(name) {
    access.check_may_rename(caller)
    edited.name = name
  }

  if wanted.registered_at is some(moment) {
    check_backdating(caller, moment)
    edited.registered_at = moment
  }

  if wanted.shirt is some(shirt) and shirt != player.shirt {
    check_shirt_is_free(edit tx, player.team_id, shirt)
    edited.shirt = shirt
  }

  tx.save(roster, player, edited)
  edited
}

fn remove_player(caller: Caller, edit tx: Tx, id: PlayerId) {
  player = error.found(tx.find<Player>(access.players(), id))
  roster = writable_roster(caller, edit tx, player.team_id)
  tx.delete(roster, player)
}
