// A season is one competition, with its own teams, fixtures and rules.
import error
import json { Json }
import sql { Row }
import server/db { Page, Tx }
import server/http { Created }
import server/owned
import server/verbs { Verbs }
import ./access { Reader, SeasonId, Secretary }
import ./names { Name }

pub fn add_routes(edit router: http.Router<access.Bearer>) {
  router.change("POST /seasons", add_season)
  router.read("GET /seasons", list_seasons)
}

pub type Percent = Int where 0 <= it <= 100
pub type Points = Int where 0 <= it <= 100

pub data Season is Json, Row {
  id: SeasonId,
  name: Text,
  // A team that leaves must have played this much for its results to stand.
  percent_to_stand: Percent,
  win_points: Points,
  draw_points: Points,
}

data NewSeason is Json {
  name: Name,
  percent_to_stand: Percent = 50,
  win_points: Points = 3,
  draw_points: Points = 1,
}

fn add_season(secretary: Secretary, edit tx: Tx, new: NewSeason) -> Created<Season> {
  error.check(new.draw_points <= new.win_points, "A draw can't be worth more than a win.")
  season = tx.execute_one<Season>("""
    insert into {access.writable_seasons(secretary)}
      (name, name_key, percent_to_stand, win_points, draw_points)
    values
      ({new.name}, {names.key(new.name)}, {new.percent_to_stand}, {new.win_points}, {new.draw_points})
    on conflict (name_key) do nothing returning *
    """)

  Created(season else fail error.conflict("A season has that name.", code: "name_taken"))
}

fn list_seasons(_: Reader, paging: owned.Wanted<100>) -> Page<Season> {
  db.page<Season>(access.seasons(), "id", paging.page())
}

pub fn find(edit tx: Tx, id: SeasonId) -> Season {
  error.found(tx.find<Season>(access.seasons(), id))
}

pub fn check_is_not_drawn(edit tx: Tx, id: SeasonId) {
  if tx.one<Int>("select id from {access.fixtures()} where season_id = {id} limit 1") is not none {
    fail error.conflict("The season's fixtures have been drawn.", code: "already_drawn")
  }
}
