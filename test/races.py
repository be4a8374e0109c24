#!/usr/bin/env python3
"""Has eight callers of the built server race for each thing that only one can have. One wins, and
the rest are refused just as if they had come later, with no deadlock. They also race departures
against changes of walkovers, cancellations against all that could undo them, and writes against the
replacement of their tokens."""
from concurrent.futures import ThreadPoolExecutor

from support.server import call, must, with_server

CALLERS = 8


def race(code, send):
    with ThreadPoolExecutor(CALLERS) as pool:
        replies = list(pool.map(send, range(CALLERS)))
    assert [reply.get("code") for reply in replies if "refused" in reply] == [code] * (CALLERS - 1), replies


def send_together(*requests):
    with ThreadPoolExecutor(CALLERS) as pool:
        return list(pool.map(lambda sent: call(*sent), requests))


def at_once(*requests):
    return [reply.get("code", reply.get("refused")) for reply in send_together(*requests)]


def add(path, **body):
    return must("POST", path, body)["id"]


def book(fixture, field, referee, day):
    return call("PUT", f"/fixtures/{fixture}/booking", {
        "field_id": field,
        "referee_id": referee,
        "starts_at": f"2099-01-{day:02}T10:00:00Z",
        "ends_at": f"2099-01-{day:02}T12:00:00Z",
    })


def race_for_everything(name):
    season = f"/seasons/{add('/seasons', name=f'{name} season')}"
    captain = add("/accounts", name="Ann", role="captain")
    race("name_taken", lambda _: call("POST", "/seasons", {"name": name}))
    race("name_taken", lambda _: call("POST", "/fields", {"name": name}))
    race("name_taken", lambda _: call("POST", f"{season}/teams", {"name": name, "captain_id": captain}))

    teams = [add(f"{season}/teams", name=f"Team {n}", captain_id=captain) for n in range(2 * CALLERS)]
    race("shirt_taken", lambda _: call("POST", f"/teams/{teams[0]}/players", {"name": "Kim", "shirt": 9}))
    players = [add(f"/teams/{teams[1]}/players", name="Lee", shirt=n + 1) for n in range(CALLERS)]
    race("shirt_taken", lambda n: call("PATCH", f"/players/{players[n]}", {"shirt": 99}))

    race("already_drawn", lambda _: call("POST", f"{season}/rounds", {"legs": 1}))
    drawn = [fixture for each in must("GET", f"{season}/rounds") for fixture in each["fixtures"]]
    fixtures = [fixture["id"] for fixture in drawn]
    fields = [add("/fields", name=f"{name} field {n}") for n in range(CALLERS)]
    referees = [add("/accounts", name="Rex", role="referee") for _ in range(CALLERS)]
    race("field_taken", lambda n: book(fixtures[n], fields[0], referees[n], day=1))
    race("referee_taken", lambda n: book(fixtures[n], fields[n], referees[0], day=2))
    own = [fixture["id"] for fixture in drawn if teams[0] in [fixture["home_id"], fixture["away_id"]]]
    race("team_busy", lambda n: book(own[n], fields[n], referees[n], day=3))

    race("name_taken", lambda n: call("POST", f"/teams/{teams[n]}/merger", {"into_team_id": teams[-1 - n], "name": "United"}))
    race("team_has_left", lambda _: call("POST", f"/teams/{teams[-1]}/withdrawal"))


def race_departures_with_walkovers(name):
    """Half of the callers withdraw a team while the rest change the score of a walkover."""
    season_id = add("/seasons", name=name, percent_to_stand=0, walkover_goals=99)
    season = f"/seasons/{season_id}"
    captain = add("/accounts", name="Ann", role="captain")
    teams = [add(f"{season}/teams", name=f"Team {n}", captain_id=captain) for n in range(CALLERS)]
    for fixture in must("POST", f"{season}/rounds", {"legs": 1})[0]["fixtures"]:
        must("PUT", f"/fixtures/{fixture['id']}/result", {"home_goals": 1, "away_goals": 1})

    def act(n):
        if n % 2:
            must("POST", f"/teams/{teams[n]}/withdrawal")
        else:
            reply = call("PUT", f"{season}/walkovers", {"walkover_goals": n + 1})
            assert reply.get("walkover_goals") == n + 1 or reply.get("code") == "rules_are_fixed", reply

    with ThreadPoolExecutor(CALLERS) as pool:
        list(pool.map(act, range(CALLERS)))

    [goals] = [each["walkover_goals"] for each in must("GET", "/seasons")["items"] if each["id"] == season_id]
    states = [fixture["state"] for each in must("GET", f"{season}/rounds") for fixture in each["fixtures"]]
    assert {state["home_goals"] + state["away_goals"] for state in states if state["type"] == "walkover"} == {goals}


def race_cancellations(name):
    """The fixtures are A-D C-B, B-A D-C and A-C B-D."""
    season = f"/seasons/{add('/seasons', name=name)}"
    captain = add("/accounts", name="Ann", role="captain")
    a, _, c, d = [add(f"{season}/teams", name=team, captain_id=captain) for team in "ABCD"]
    drawn = must("POST", f"{season}/rounds", {"legs": 1})
    _, c_b, b_a, d_c, _, _ = [f"/fixtures/{fixture['id']}" for each in drawn for fixture in each["fixtures"]]

    def states(round):
        return [fixture["state"]["type"] for fixture in must("GET", f"{season}/rounds")[round - 1]["fixtures"]]

    # A result either stops the cancellation or is refused, and removing one never undoes it.
    codes = at_once(("PUT", f"{c_b}/cancellation"), ("PUT", f"{c_b}/result", {"home_goals": 1, "away_goals": 1}))
    assert (codes, states(1)[1]) in [([None, "cancelled"], "cancelled"), (["has_result", None], "played")], codes
    codes = at_once(("PUT", f"{b_a}/cancellation"), ("DELETE", f"{b_a}/result"))
    assert codes in [[None, None], [None, "cancelled"]] and states(2)[0] == "cancelled", codes

    # A has round 2 free for either its own match or D's.
    must("POST", f"/teams/{d}/merger", {"into_team_id": a})
    must("PUT", f"{d_c}/cancellation")
    codes = at_once(("DELETE", f"{b_a}/cancellation"), ("DELETE", f"{d_c}/cancellation"))
    assert (codes, states(2)) in [
        ([None, "round_taken"], ["scheduled", "cancelled"]), (["round_taken", None], ["cancelled", "scheduled"]),
    ], codes

    for fixture in [b_a, d_c]:
        must("PUT", f"{fixture}/cancellation")
    codes = at_once(("DELETE", f"{d_c}/cancellation"), ("POST", f"/teams/{c}/withdrawal"))
    assert codes in [[None, None], ["team_has_left", None]] and states(2) == ["cancelled", "cancelled"], codes


def new_token(account):
    return must("POST", f"/accounts/{account}/token")["token"]


def race_a_replacement(account, shown, *request):
    """The request changes what the path `shown` has, by the time its token is replaced or never."""
    before, token = must("GET", shown), new_token(account)
    with ThreadPoolExecutor(1) as pool:
        sent = pool.submit(call, *request, token=token)
        new_token(account)
        when_replaced = must("GET", shown)
    assert must("GET", shown) == when_replaced, request
    assert sent.result().get("refused") == (401 if when_replaced == before else None), sent.result()


def race_tokens(name):
    season = f"/seasons/{add('/seasons', name=name)}"
    ann, rex, sam, tom = [add("/accounts", name=name, role=role) for role in ["captain", "referee", "secretary", "secretary"]]
    a, b, c, d = [add(f"{season}/teams", name=team, captain_id=ann) for team in "ABCD"]
    a_d = must("POST", f"{season}/rounds", {"legs": 1})[0]["fixtures"][0]["id"]
    book(a_d, add("/fields", name=name), rex, day=1)

    race_a_replacement(ann, f"/teams/{a}/players", "POST", f"/teams/{a}/players", {"name": "Kim", "shirt": 9})
    race_a_replacement(rex, f"{season}/table", "PUT", f"/fixtures/{a_d}/result", {"home_goals": 1, "away_goals": 0})
    race_a_replacement(sam, f"{season}/teams", "POST", f"/teams/{b}/withdrawal")
    race_a_replacement(sam, f"{season}/teams", "POST", f"/teams/{c}/merger", {"into_team_id": d})

    # Two secretaries replace each other's tokens, and then one replaces their own twice.
    for pairs in [[(sam, tom), (tom, sam)], [(sam, sam), (sam, sam)]]:
        tokens = {account: new_token(account) for account in [sam, tom]}
        replies = send_together(*[("POST", f"/accounts/{whose}/token", None, tokens[by]) for by, whose in pairs])
        assert {reply.get("refused") for reply in replies} == {None, 401}, replies


def race_many_times():
    for number in range(15):
        race_for_everything(f"Race {number}")
        race_departures_with_walkovers(f"Walkovers {number}")
        race_cancellations(f"Cancellations {number}")
        race_tokens(f"Tokens {number}")

    # Each costs a second, while its callers hold connections that everyone shares.
    with open("server.log") as log:
        deadlocks = log.read().count("40P01")
    assert deadlocks == 0, f"{deadlocks} deadlocks"


with_server(race_many_times)
