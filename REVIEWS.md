# Reviews

## 2027-01-08, of 5b66bce
**No bug found.**

### What was tried
All of it was through the running server, on Postgres.
- 500 random seasons of 2 to 7 teams, with and without walkovers, against a separate model of NOTES.md.
  They mixed results, bookings, calling off, putting back on, withdrawals and mergers. The refusals,
  fixtures, byes, tables, rulings, shirts and released bookings all agreed, as did who was told of what.
- Strangers and the wrong captain or referee, a token replaced during a request, and reused retry keys.
- Odd names, ids, bodies and queries, times from year 0 to 10000, paging, and mergers of 99 and 100 players.
- Races: opposite mergers while players are added, a draw while teams enter and leave, and up to 32
  callers at once in the largest season. No request got a 5xx, and a departure there took about 0.1 s.
- Killing the server during a run of departures. After a restart none was lost or half done, retries got
  their first replies, and a called-off match was still off.

### For the owner to decide
Each of these was seen, and follows NOTES.md or README.md, but could hurt someone. The worst is first.
Unless it says otherwise, a season has one leg and the default settings, and is drawn
A–D, C–B | B–A, D–C | A–C, B–D.

1. **With walkovers, a rained-off match can't be called off** (NOTES.md's open question). Once a drawn team
   has left, walkovers can't be turned off either. So after D leaves, B–A stays `scheduled`, and if A then
   leaves with results that stand, B is awarded it. Should rule 12 make an exception?
2. **A departure only waits for the results of booked matches.** A has played A–D and B–A, but B–A has no
   booking and its result isn't in yet. A withdraws, and is voided for good at 1 of 3. B–A is cancelled, and
   its result is then refused. The other way round, a result entered by mistake for an unbooked A–C makes
   A's results stand at 2 of 3, and can't be removed afterward. Should there be a preview of the ruling?
3. **A dismissed secretary can keep control.** One who had made a spare secretary's account used its token
   to withdraw a team after their own was replaced. `GET /accounts` doesn't show who issued a token.
   Should dismissal end those tokens too?
4. **Without walkovers, the order of two mergers decides who plays whom.** Of six teams, B joins A and C
   joins D. In that order F is left with two matches against D and one against A. In the other order it has
   two against A and one against D. Should the order matter?
5. **A merger can use up the round of a called-off match.** B–A is off, and D joins A, which takes over
   D–C. Putting B–A back on gets `round_taken`. Once that other match is played it can't be called off, so B
   has lost its match. Should a called-off match hold its round?
6. **A team can be booked in two places at once.** B–A and A–C were both booked for the same two hours,
   with no warning. A merger also hands over two bookings that overlap each other. Should these be refused?
7. **The checks against the clock look only at a booking's start.** A–D was played and is booked from
   2026-12-05 to 2027-12-05, by a slip in the year. A withdraws and A–D is voided, but `released` is empty and
   the field stays taken until the secretary releases it. A standing result can be given such a booking after
   its team has left, too. Should a booking's length have a limit?
8. **Calling off ignores a query or a body.** `PUT /fixtures/:id/cancellation?dry_run=true` with
   `{"cancelled": false}` calls the match off. Its booking is gone, isn't in the reply, and doesn't return
   when the match is put back on. A draw with `?dry_run=true` is final too. Should they refuse, as a
   departure does?
9. **Names can look alike, or look blank.** One season took `Lions`, `Lions` followed by a zero-width
   space, and a zero-width space alone. Should characters that can't be seen be ignored?
