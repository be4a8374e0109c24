// Each team's changes are kept, so that its captain can read them after the secretary has.
import json { Json }
import sql { Row }
import server/db { Tx }
import server/http
import server/verbs { Verbs }
import ./access { Reader, Secretary, TeamId }
import ./changes { Change, TeamChanges }
import ./teams

pub fn add_routes(edit router: http.Router<access.Bearer>) {
  router.query("GET /teams/:id/changes", list_notices)
}

type Changes = distinct List<Change>
Changes is Json { is_saved = true }

data NewNotice is Row { team_id: TeamId, departed_team_id: TeamId, changes: json.AsText<Changes> }

pub fn send(secretary: Secretary, edit tx: Tx, departed_team_id: TeamId, all: [TeamChanges]) {
  notices = all.filter(team => not team.changes.is_empty()).map(team => NewNotice {
    team_id: team.team_id,
    departed_team_id,
    changes: json.AsText(Changes(team.changes)),
  })

  _ = tx.insert_all(access.writable_notices(secretary), notices)
}

data Notice is Json, Row {
  departed_team_id: TeamId,
  recorded_at: Moment,
  changes: json.AsText<Changes>,
}

// A team has at most one for each of its season's teams, so this needs no pages.
fn list_notices(_: Reader, edit tx: Tx, id: TeamId) -> List<Notice> {
  team = teams.find(edit tx, id)
  tx.all<Notice>("select * from {access.notices()} where team_id = {team.id} order by id")
}
