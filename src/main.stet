// An amateur league's service, which repairs the season when teams withdraw or merge. Any number of
// copies can share the database. NOTES.md lists the rules that must always hold.

import cores
import keys
import settings
import system
import server/config
import server/db { Db, Tx }
import server/http
import ./access { Role }
import ./accounts
import ./database
import ./league { League }
import ./notices
import ./departures
import ./results
import ./bookings
import ./cancellations
import ./fixture_rows
import ./fixtures
import ./rosters
import ./teams
import ./seasons

// No route takes a team out of the league without first looking for a result that it's waiting on,
// among the same fixtures and in the same transaction.
claim before League.withdraw(loaded, leaver) inside db.change {
  departures.check_results_are_in(loaded.fixtures, leaver, _) returned _
}

claim before League.merge(loaded, joiner, _) inside db.change {
  departures.check_results_are_in(loaded.fixtures, joiner, _) returned _
}

// Nor does what it records disagree with the clock about which matches have been played.
claim before departures.conclude(_, _, leaver, _, was, becomes) inside db.change {
  any Clock.now() returned now {
    league.agrees_with_the_clock(was.fixtures, becomes.fixtures, leaver, now)
  }
}

// Only putting a cancelled match back on changes its state, whichever route saves it.
claim before fixture_rows.save(_, _, was, becomes) inside db.change {
  was.state is not :cancelled or becomes.state is :cancelled or League.put_back_on returned _
}

// No route gives a match a booking that would hold its field and referee for more than a day.
claim before fixture_rows.save(_, _, was, becomes) inside db.change {
  if becomes.booking is some(booking) and becomes.booking != was.booking {
    booking.ends_at <= booking.starts_at + 24h
  }
}

fn add_routes(edit router: http.Router<access.Bearer>) {
  accounts.add_routes(edit router)
  seasons.add_routes(edit router)
  teams.add_routes(edit router)
  rosters.add_routes(edit router)
  fixtures.add_routes(edit router)
  bookings.add_routes(edit router)
  cancellations.add_routes(edit router)
  results.add_routes(edit router)
  departures.add_routes(edit router)
  notices.add_routes(edit router)
  router.health("/healthz", database.is_reachable)
}

// HOSTS lists the names that the server answers to, and DATABASE_URL names the database.
pub fn main() {
  system.private_file_modes()  // so that this machine's other users can't read what it saves
  host = settings.host("HOST") else "127.0.0.1"
  port = settings.port("PORT") else 8080
  secretary_token =
    Keys.get("SECRETARY_TOKEN") else fail config.invalid("SECRETARY_TOKEN", "it isn't set")
  if not keys.has_min_size(secretary_token, 16) {
    fail config.invalid("SECRETARY_TOKEN", "it's under 16 bytes, so it could be guessed")
  }

  http_config = http.Config { max_body: 65_536, staff_role: Int(Role.secretary) }

  // Check the settings first, since a migration can't be undone.
  http_config.validate(host)

  // Transactions behave as if they ran one at a time, across all copies of the server. So what a
  // handler has checked is still true when it commits.
  var opened = db.open_from_settings(db.all_serializable())
  opened.migrate<database.Migrations>()

  // Up to four cores serve requests. They share what's created above, and the database's
  // connections.
  cores.each(config.core_count(port), _ => {
    with Db = opened {
      http.serve(
        host,
        port,
        http_config,
        request => access.sign_in(request, secretary_token),
        http.json_errors,
        add_routes,
      )
    }
  })
}
