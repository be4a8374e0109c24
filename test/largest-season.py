#!/usr/bin/env python3
"""Runs the built server through the largest season that it allows: 64 teams, four legs and a
merged squad of 99, with eight referees entering results at once. It plays one such season without
walkovers, and one with them."""
import time
from concurrent.futures import ThreadPoolExecutor
from datetime import datetime, timedelta, timezone

from support.server import call, must, with_server


def timed(method, path, body=None):
    began = time.monotonic()
    reply = must(method, path, body)
    print(f"{method} {path}: {time.monotonic() - began:.2f} s")
    return reply


def while_dismissed(method, path, body, shown):
    """A second secretary sends this, and their token is replaced 20 ms later. What the path `shown`
    has by then is final. If they were too late, the first secretary sends it instead."""
    sam = must("POST", "/accounts", {"name": "Sam", "role": "secretary"})["id"]
    before, token = must("GET", shown), must("POST", f"/accounts/{sam}/token")["token"]
    with ThreadPoolExecutor(1) as pool:
        sent = pool.submit(call, method, path, body, token)
        time.sleep(0.02)
        timed("POST", f"/accounts/{sam}/token")
        when_replaced = must("GET", shown)
    assert must("GET", shown) == when_replaced
    assert ("refused" in sent.result()) == (when_replaced == before)
    if when_replaced != before:
        return sent.result()
    assert sent.result()["refused"] == 401
    return timed(method, path, body)


def long_name(number):
    return f"{number:03}" + "\N{SOCCER BALL}" * 97


def sides(fixture):
    return {fixture["home_id"], fixture["away_id"]}


def holders(fixture):
    """The teams whose match this is. A walkover is only its winner's."""
    if fixture["state"]["type"] != "walkover":
        return sides(fixture)
    return {fixture["home_id" if fixture["state"]["home_goals"] else "away_id"]}


def referee_matches(name, fixtures):
    """Books the fixtures for a new referee on a new field, who then enters their results."""
    field = must("POST", "/fields", {"name": f"Field {name}"})["id"]
    referee = must("POST", "/accounts", {"name": f"Referee {name}", "role": "referee"})["id"]
    token = must("POST", f"/accounts/{referee}/token")["token"]
    for fixture in fixtures:
        starts = datetime(2020, 1, 1, tzinfo=timezone.utc) + timedelta(weeks=fixture["round"], hours=fixture["id"] % 32)
        must("PUT", f"/fixtures/{fixture['id']}/booking", {
            "field_id": field,
            "referee_id": referee,
            "starts_at": starts.isoformat(),
            "ends_at": (starts + timedelta(hours=1)).isoformat(),
        })
        must("PUT", f"/fixtures/{fixture['id']}/result", {"home_goals": 999, "away_goals": 0}, token)


def play_season(rules):
    print(rules)
    captain = must("POST", "/accounts", {"name": "Ann", "role": "captain"})["id"]
    season = f"/seasons/{must('POST', '/seasons', rules)['id']}"
    teams = [must("POST", f"{season}/teams", {"name": long_name(n), "captain_id": captain})["id"] for n in range(64)]
    assert call("POST", f"{season}/teams", {"name": "Late", "captain_id": captain})["code"] == "season_full"

    folded, joiner, host = teams[:3]
    for n in range(99):
        must("POST", f"/teams/{[joiner, host][n % 2]}/players", {"name": long_name(n), "shirt": n // 2 + 1})

    rounds = while_dismissed("POST", f"{season}/rounds", {"legs": 4}, shown=f"{season}/rounds")
    assert len(rounds) == 252 and all(len(each["fixtures"]) == 32 for each in rounds)

    # The team that folds is one match short of half, and the one that merges has played just half.
    played = [
        fixture for each in rounds for fixture in each["fixtures"]
        if folded in sides(fixture) and each["round"] <= 125 or joiner in sides(fixture) and each["round"] <= 126
    ]
    with ThreadPoolExecutor(8) as pool:
        list(pool.map(lambda n: referee_matches(f"{rules['name']} {n}", played[n::8]), range(8)))

    rained_off = next(fixture for fixture in rounds[-1]["fixtures"] if not sides(fixture) & {folded, joiner, host})
    cancellation = f"/fixtures/{rained_off['id']}/cancellation"
    if "walkover_goals" in rules:
        assert call("PUT", cancellation)["code"] == "unequal_matches"
    else:
        assert timed("PUT", cancellation)["state"] == {"type": "cancelled"}
        assert call("PUT", f"{season}/walkovers", {"walkover_goals": 3})["code"] == "unequal_matches"
    timed("DELETE", cancellation)

    report = while_dismissed("POST", f"/teams/{folded}/withdrawal", None, shown=f"{season}/teams")
    assert report["ruling"] == {"played": 125, "matches": 252, "results": "voided"}
    report = timed("POST", f"/teams/{joiner}/merger", {"into_team_id": host})
    assert report["ruling"] == {"played": 126, "matches": 252, "results": "stand"}
    assert len(report["teams"]) == 64 and len(report["standings"]) == 63
    assert timed("GET", f"{season}/table") == report["standings"]
    assert [player["shirt"] for player in timed("GET", f"/teams/{host}/players")] == list(range(1, 100))
    assert len(timed("GET", f"/teams/{host}/changes")) == 2

    rounds = timed("GET", f"{season}/rounds")
    assert rained_off in rounds[-1]["fixtures"]
    for each in rounds[126:]:
        on = [fixture for fixture in each["fixtures"] if fixture["state"]["type"] != "cancelled"]
        playing = [team for fixture in on for team in holders(fixture)]
        assert sorted(playing + each["byes"]) == teams[2:]

    if "walkover_goals" in rules:
        to_come = [fixture for each in rounds for fixture in each["fixtures"] if fixture["state"]["type"] == "scheduled"]
        for line in report["standings"]:
            assert line["played"] + sum(line["team_id"] in sides(fixture) for fixture in to_come) == 248


def play_both_seasons():
    play_season({"name": "Spring"})
    play_season({"name": "Fall", "walkover_goals": 99})


with_server(play_both_seasons)
