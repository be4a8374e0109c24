# Reviews
The bug below has been fixed, and the owner has settled every question. NOTES.md and README.md say what
holds today.

## 2027-01-08, of 5b66bce
**No bug found.**

### What was tried
All of it was through the running server, on Postgres.
- 500 random seasons of 2 to 7 teams, with and without walkovers, against a separate model of NOTES.md.
  They mixed results, bookings, calling off, putting back on, withdrawals and mergers. The refusals,
  fixtures, byes, tables, rulings, shirts and released bookings all agreed, as did who was told of what.
- Strangers and the wrong captain or referee, a token replaced during a request, and reused retry keys.
- Odd names, ids, bodies and queries, times from year 0 to 10000, paging, and mergers of 99 and 100 players.
- Races: opposite mergers while players are added, a draw while teams enter and leave, and up to 32
  callers at once in the largest season. No request got a 5xx, and a departure there took about 0.1 s.
- Killing the server during a run of departures. After a restart none was lost or half done, retries got
  their first replies, and a called-off match was still off.

### For the owner to decide
Each of these was seen, and follows NOTES.md or README.md, but could hurt someone. The worst is first.
Unless it says otherwise, a season has one leg and the default settings, and is drawn
A–D, C–B | B–A, D–C | A–C, B–D.

1. **With walkovers, a rained-off match can't be called off** (NOTES.md's open question). Once a drawn team
   has left, walkovers can't be turned off either. So after D leaves, B–A stays `scheduled`, and if A then
   leaves with results that stand, B is awarded it. Should rule 12 make an exception?
2. **A departure only waits for the results of booked matches.** A has played A–D and B–A, but B–A has no
   booking and its result isn't in yet. A withdraws, and is voided for good at 1 of 3. B–A is cancelled, and
   its result is then refused. The other way round, a result entered by mistake for an unbooked A–C makes
   A's results stand at 2 of 3, and can't be removed afterward. Should there be a preview of the ruling?
3. **A dismissed secretary can keep control.** One who had made a spare secretary's account used its token
   to withdraw a team after their own was replaced. `GET /accounts` doesn't show who issued a token.
   Should dismissal end those tokens too?
4. **Without walkovers, the order of two mergers decides who plays whom.** Of six teams, B joins A and C
   joins D. In that order F is left with two matches against D and one against A. In the other order it has
   two against A and one against D. Should the order matter?
5. **A merger can use up the round of a called-off match.** B–A is off, and D joins A, which takes over
   D–C. Putting B–A back on gets `round_taken`. Once that other match is played it can't be called off, so B
   has lost its match. Should a called-off match hold its round?
6. **A team can be booked in two places at once.** B–A and A–C were both booked for the same two hours,
   with no warning. A merger also hands over two bookings that overlap each other. Should these be refused?
7. **The checks against the clock look only at a booking's start.** A–D was played and is booked from
   2026-12-05 to 2027-12-05, by a slip in the year. A withdraws and A–D is voided, but `released` is empty and
   the field stays taken until the secretary releases it. A standing result can be given such a booking after
   its team has left, too. Should a booking's length have a limit?
8. **Calling off ignores a query or a body.** `PUT /fixtures/:id/cancellation?dry_run=true` with
   `{"cancelled": false}` calls the match off. Its booking is gone, isn't in the reply, and doesn't return
   when the match is put back on. A draw with `?dry_run=true` is final too. Should they refuse, as a
   departure does?
9. **Names can look alike, or look blank.** One season took `Lions`, `Lions` followed by a zero-width
   space, and a zero-width space alone. Should characters that can't be seen be ignored?

## 2027-01-08, of b49a269
**One bug found.** Seasons are drawn as above.

### The bug
1. **A token that has been replaced can still withdraw a team.**
   - **Input:** Draw a season of 64 teams and four legs, and give a second secretary, Sam, a token. Sam
     sends `POST /teams/:id/withdrawal`. 20 ms later, the first secretary sends `POST /accounts/:id/token`
     for Sam, waits for its 201, and reads `GET /seasons/:id/teams`.
   - **Right answer:** Either the team has left by the time of that 201, or Sam gets 401 and it stays. By
     NOTES.md's rule 8, a replaced token "changes nothing, even by a request that was already on its way".
   - **What it did:** The 201 came at 23 ms. Sam's old token then got 401 for a read, and the team was
     still `active`. But Sam's withdrawal got 200, at 160 to 300 ms, and the team was `withdrawn` for good.
     That happened in 10 tries of 10, and in 99 of 100 with four teams and a gap of 1 ms. Sam's draw of the
     largest season also went through, 0.6 to 0.8 s after the 201, in 5 tries of 5. Sam's request has to be
     sent just before the replacement, and of eight withdrawals sent at once, only one got through.

### What else was tried
This looked where the last review didn't, through the built server on Postgres. None of it went wrong.
- Upgrading a database that the first version (fe5bf1f) had filled, with two copies starting at once, and
  then dumping and restoring it. Every read was the same afterward, and teams could still leave.
- Two copies on one database, with 20 seasons and up to 120 callers at once, and retries sent to the other
  copy, with a new token or after a player's removal.
- Cutting the database's connections during 50 withdrawals. With retries, each was recorded once.
- The largest season with all 8,064 matches booked, merged down to one team. Each booking was released
  once, no shirt was shared, and no merger took over 0.3 s.
- Drawing the largest season after a small one, and paging through bookings that share a kickoff.
- Chunked and malformed departures, repeated JSON keys, leap seconds, and NULs and accents in names.

### For the owner to decide
Each of these was seen, and breaks no rule in NOTES.md. They're in addition to the nine above.

1. **A referee can rewrite a result long afterward.** A month after A–D's kickoff, and after A had left,
   its referee changed 1–1 to 0–9, which put D top. D wasn't told, and the old score isn't kept. Should a
   result be closed to its referee after a time?
2. **Rain can void a team that played every match it could.** A plays A–D, and its other two matches are
   called off. It then withdraws, and is voided at 1 of 3, as the ticket asks. Should the secretary be warned?
3. **A captain can undo a merger's ruling on a shirt.** Lee, registered in 2015, kept the 9 over Kim. The
   merged side's captain then gave Lee the 30 and Kim the 9. Should that need the secretary?
4. **A referee isn't told that a match is off.** After a departure it just drops out of their
   `GET /bookings`. Should referees have a list of changes too?
5. **The server can look well when it can't be used.** `GET /healthz` gets 200 with Postgres stopped. And
   it starts with a `SECRETARY_TOKEN` that ends in a space or a newline, but the secretary then gets 401.
   Should it report the first, and refuse the second?
6. **One refusal's code differs from README.md's.** B–A is called off, and A withdraws. Removing B–A's
   result then gets 409 `team_has_left`, as a test expects for a match that a departure cancelled, but
   README.md says `cancelled`. Which should it be?
