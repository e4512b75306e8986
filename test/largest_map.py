#!/usr/bin/env python3
"""Runs the built server on the largest map, forecast, route and list that its quotas allow."""
import json
import os
import secrets
import shutil
import subprocess
import sys
import time
import urllib.error
import urllib.request
from concurrent.futures import ThreadPoolExecutor
from datetime import datetime, timedelta, timezone

TOKEN = secrets.token_hex(16)
DEPARTURE = (datetime.now(timezone.utc) + timedelta(days=1)).strftime("%Y-%m-%dT20:00:00Z")
FAR_SPOT = 720  # 719 trails of one minute each way leave two minutes of a day for viewing.
WISH = {"start_id": 1, "tour_minutes": 1440, "celsius": -20, "departs_at": DEPARTURE,
        "least_clear_minutes": 2}
COLUMNS = ("guide_id, start_id, spot_id, departs_at, tour_minutes, celsius, viewing_minutes, "
           "clear_minutes, least_clear_minutes, trails_home")

# The places form a chain, with a hut at every tenth and slow trails between distant ones. Each has
# 24 gaps of a second, except that the far spot is clear all day. The routes add the last place and
# the last trail.
SEED = f"""
insert into place (name, is_viewing_spot, has_hut, is_hut_open)
  select 'Place ' || n, true, n % 10 = 1, n % 10 = 1 from generate_series(1, 4999) n order by n;
insert into trail (name, from_id, to_id, minutes, is_open)
  select 'Link', n, n + 1, 1, true from generate_series(1, 4998) n order by n;
insert into trail (name, from_id, to_id, minutes, is_open)
  select 'Detour', 1 + n % 4999, 1 + (n + 1 + n % 997) % 4999, 1440, true
  from generate_series(1, 15001) n;
insert into gap
  select id, at, at + case id when {FAR_SPOT} then interval '1h' else interval '1s' end
  from place, generate_series('{DEPARTURE}', '{DEPARTURE}'::timestamptz + '23h', '1h') at;
"""


def call(method, path, body=None, status=200, token=TOKEN):
    request = urllib.request.Request(
        os.environ["URL"] + path, method=method,
        data=None if body is None else json.dumps(body).encode(),
        headers={"Authorization": f"Bearer {token}", "Content-Type": "application/json"})
    began = time.monotonic()
    try:
        reply = urllib.request.urlopen(request, timeout=60)
    except urllib.error.HTTPError as refusal:
        reply = refusal
    text = reply.read()
    print(f"{method} {path}: {reply.status}, {len(text)} bytes, {time.monotonic() - began:.2f} s")
    assert reply.status == status, text[:300]
    return json.loads(text) if text else None


def sql(statements):
    subprocess.run(["psql", "-qX", "-v", "ON_ERROR_STOP=1", os.environ["DATABASE_URL"]],
                   input=statements, text=True, check=True)


def wait_until_up():
    for _ in range(300):
        try:
            return urllib.request.urlopen(os.environ["URL"] + "/healthz", timeout=5)
        except OSError:
            time.sleep(0.1)
    sys.exit("the server didn't start")


def fill_the_map():
    sql(SEED)
    place = {"name": "Last", "has_hut": False, "is_viewing_spot": True}
    call("POST", "/places", place, 201)
    assert call("POST", "/places", {**place, "name": "More"}, 409)["code"] == "too_many_places"
    trail = {"name": "Last", "from_id": 4999, "to_id": 5000, "minutes": 1}
    added = call("POST", "/trails", trail, 201)
    call("PUT", f"/trails/{added['id']}/condition", {"is_open": True}, 204)
    assert call("POST", "/trails", trail, 409)["code"] == "too_many_trails"

    gaps = call("GET", f"/places/{FAR_SPOT}/sky")["gaps"]
    call("PUT", "/places/5000/sky", {"gaps": gaps}, 204)
    bands = [{"down_to_celsius": celsius, "minutes": 1440} for celsius in range(-100, 101)]
    call("PUT", "/limits", {"bands": bands}, 204)


def add_guide():
    account = call("POST", "/accounts", {"name": "Guide", "role": "guide"}, 201)
    return call("POST", f"/accounts/{account['id']}/token", status=201)["token"]


def correct(outing, celsius, guide):
    return call("PUT", f"/outings/{outing['id']}/temperature", {"celsius": celsius}, token=guide)


def turn_back(outing, guide, goal="home", status=200):
    body = {"from_id": 5000, "leaves_at": DEPARTURE, "goal": goal}
    return call("PUT", f"/outings/{outing['id']}/turn-back", body, status, guide)


def cut_off_in_a_rush(offers, guides, way):
    """The last place's only trail closes, and every guide asks for a way from there at once."""
    call("PUT", "/trails/20000/condition", {"is_open": False}, 204)
    with ThreadPoolExecutor(len(guides)) as pool:
        refusals = list(pool.map(lambda *asked: turn_back(*asked, status=409), offers, guides))
        assert [refusal["code"] for refusal in refusals] == ["cut_off"] * 100
        warnings = [{"type": "trail_closed", "trail_id": 20000},
                    {"type": "over_time", "minutes": way["minutes"] - 1440},
                    {"type": "cut_off", "place_id": 5000}]
        assert [sent["warnings"] for sent in call("GET", "/outings")["items"]] == [warnings] * 100

        # They're all given a way at once too, which forgets the place.
        call("PUT", "/trails/20000/condition", {"is_open": True}, 204)
        list(pool.map(turn_back, offers, guides))
    call("PUT", "/trails/20000/condition", {"is_open": False}, 204)
    assert [sent["warnings"] for sent in call("GET", "/outings")["items"]] == [warnings[:2]] * 100
    call("PUT", "/trails/20000/condition", {"is_open": True}, 204)


def plan_in_a_rush():
    guides = [add_guide() for _ in range(100)]
    with ThreadPoolExecutor(len(guides)) as pool:
        offers = list(pool.map(lambda guide: call("POST", "/outings", WISH, 201, guide), guides))
        corrected = list(pool.map(lambda guide, offer: correct(offer, -100, guide), guides, offers))
        ways = [outing["turn_back"] for outing in pool.map(turn_back, offers, guides)]
    assert ways[0]["goal"] == "home" and ways == [ways[0]] * 100
    cut_off_in_a_rush(offers, guides, ways[0])
    for guide, offer, colder in zip(guides, offers, corrected):
        assert offer["spot_id"] == FAR_SPOT and colder == {**offer, "celsius": -100}
        call("DELETE", f"/outings/{offer['id']}", status=204, token=guide)


def plan_and_spoil():
    offer = call("POST", "/outings", WISH, 201)
    assert offer["spot_id"] == FAR_SPOT and len(offer["way_home"]) == FAR_SPOT - 1

    # Four more are planned at once, and the rest of the quota is copied.
    with ThreadPoolExecutor(4) as pool:
        list(pool.map(lambda _: call("POST", "/outings", WISH, 201), range(4)))
    sql(f"insert into outing ({COLUMNS}) select {COLUMNS} from outing, generate_series(1, 19)")
    assert call("GET", "/warnings")["outings"] == []

    call("PUT", "/trails/400/condition", {"is_open": False}, 204)
    closed = [{"type": "trail_closed", "trail_id": 400}]
    assert [outing["warnings"] for outing in call("GET", "/warnings")["outings"]] == [closed] * 100

    # With no huts, every trail of every route has a warning, and so does the start.
    sql("update place set is_hut_open = false")
    for outings in call("GET", "/warnings")["outings"], call("GET", "/outings")["items"]:
        assert [len(outing["warnings"]) for outing in outings] == [FAR_SPOT] * 100


def turn_every_group_back():
    """Each of a full list takes the longest way that there is, which passes every place."""
    sql("update place set is_hut_open = has_hut; update trail set is_open = minutes = 1")
    outings = call("GET", "/outings")["items"]
    assert turn_back(outings[0], TOKEN, "shelter")["turn_back"]["to_id"] == 4991
    late = [{"type": "over_time", "minutes": 4999 - 1440}]
    assert turn_back(outings[0], TOKEN)["warnings"] == late
    sql("""insert into turn_back select id, goal, from_id, to_id, leaves_at, trail_ids
           from outing, turn_back where id <> outing_id""")
    assert [outing["warnings"] for outing in call("GET", "/warnings")["outings"]] == [late] * 100

    # With no huts, every leg has a warning too, and so does the start. The offered routes are still
    # watched, and all of their warnings are repeats.
    sql("update place set is_hut_open = false")
    for listed in call("GET", "/warnings")["outings"], call("GET", "/outings")["items"]:
        assert [len(outing["warnings"]) for outing in listed] == [5001] * 100
    assert turn_back(outings[0], TOKEN, status=409)["code"] == "cut_off"
    assert len(call("GET", f"/outings/{outings[0]['id']}")["warnings"]) == 5002
    call("DELETE", f"/outings/{outings[0]['id']}/turn-back", status=204)


def lose_every_view():
    """A full list with a different spot for each outing has the most gaps to read."""
    guide = add_guide()
    sql(f"""
        update place set is_hut_open = has_hut;
        update trail set is_open = true;
        insert into outing (guide_id, start_id, spot_id, departs_at, tour_minutes, celsius,
                            viewing_minutes, clear_minutes, least_clear_minutes, trails_home)
        select (select max(id) from account), 1, spot, '{DEPARTURE}', 1440, -20, 2, 2, 2,
               array(select generate_series(spot - 1, 1, -1))
        from generate_series({FAR_SPOT - 100}, {FAR_SPOT - 1}) spot
        """)
    outings = call("GET", "/warnings", token=guide)["outings"]
    assert [outing["warnings"] for outing in outings] == [[{"type": "view_lost"}]] * 100


def limit_every_group():
    """Each of a full list has its own limit, and the chain is never over 5 minutes from a hut."""
    guide = add_guide()
    refusal = call("POST", "/outings", {**WISH, "group_limit_minutes": 4}, 409, guide)
    assert refusal["code"] == "no_clear_sky_in_reach"
    offer = call("POST", "/outings", {**WISH, "group_limit_minutes": 5}, 201, guide)
    assert offer["spot_id"] == FAR_SPOT and offer["limit_minutes"] == 5
    sql(f"""insert into outing ({COLUMNS}, group_limit_minutes)
            select {COLUMNS}, own from outing, generate_series(6, 104) own
            where id = {offer['id']}""")
    assert call("GET", "/warnings", token=guide)["outings"] == []

    # The last place is 9 minutes from a hut, and a closed hut leaves its own place 10 from one.
    assert turn_back(offer, guide)["turn_back"]["goal"] == "shelter"
    call("DELETE", f"/outings/{offer['id']}/turn-back", status=204, token=guide)
    call("PUT", "/places/401/hut", {"is_open": False}, 204)
    spoiled = call("GET", "/warnings", token=guide)["outings"]
    assert [outing["group_limit_minutes"] for outing in spoiled] == [5, 6, 7, 8, 9]


if not shutil.which("psql"):
    with open(os.environ["SKIP_FILE"], "w") as reason:
        reason.write("psql is needed to fill the map")
    sys.exit(0)

server = subprocess.Popen([os.environ["PROGRAM"]], env={**os.environ, "ADMIN_TOKEN": TOKEN})
try:
    wait_until_up()
    fill_the_map()
    plan_in_a_rush()
    plan_and_spoil()
    turn_every_group_back()
    lose_every_view()
    limit_every_group()
finally:
    server.terminate()
    server.wait()
