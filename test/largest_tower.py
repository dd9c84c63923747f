#!/usr/bin/env python3
"""Runs the built server with the largest tower that it allows, and times its heaviest calls.

That's 200 floors, 96 strips and nine landings, here with 2,400 apartments, a descent booked for
every strip, and residents who each have as many reservations as they may. So as not to need an account for every
apartment, 200 more apartments each take up a whole floor.
"""

import json
import os
import re
import subprocess
import time
import urllib.error
import urllib.request
from concurrent.futures import ThreadPoolExecutor
from datetime import date, timedelta
from pathlib import Path

RESIDENTS = int(os.environ.get("RESIDENTS", 12))
SLOWEST_ALLOWED = 5  # In seconds. It's loose, since other tests share the machine.
STRIPS = [f"{side}{number}" for side in "NESW" for number in range(1, 25)]
WEEKDAYS = "monday tuesday wednesday thursday friday saturday sunday".split()
LANDINGS = list(range(21, 200, 20))
LOG = Path("server.log")
slowest = {}


class Client:
    def __init__(self):
        self.opener = urllib.request.build_opener(urllib.request.HTTPCookieProcessor())

    def call(self, route, **arguments):
        request = urllib.request.Request(
            f"{os.environ['URL']}/_calls/{route}",
            json.dumps(arguments).encode(),
            {"content-type": "application/json"},
        )
        started = time.monotonic()
        reply = json.load(self.opener.open(request, timeout=60))
        slowest[route] = max(slowest.get(route, 0), time.monotonic() - started)
        return reply


def wait_for_log(pattern, count):
    for _ in range(600):
        found = re.findall(pattern, LOG.read_text())
        if len(found) >= count:
            return found
        time.sleep(0.1)
    raise SystemExit(f"the server never logged {pattern}:\n{LOG.read_text()[-2000:]}")


def signed_in(email):
    client = Client()
    client.call("account/sign_in", email=email, password="a-password")
    return client


def build_tower(admin):
    tower = {
        "name": "Largest",
        "floors": 200,
        "strip_counts": dict.fromkeys(["north", "east", "south", "west"], 24),
        "minutes_per_floor": 1,
        "minutes_to_move": 0,
        "workdays": WEEKDAYS,
        "work_starts": "05:00",
        "work_ends": "20:00",
        "keeps_midday_break": False,
    }
    admin.call("setup/save", change={"was": None, "now": tower})
    for unit in range(12):
        apartment = {"number": f"1{unit:02}", "floor": 1, "strips": STRIPS[unit * 8 :][:8]}
        admin.call("apartments/add", apartment=apartment, up_to_floor=200)


def move_residents_in(admin, homes):
    """Gives each home a resident, and returns them in the same order."""
    invited = len(admin.call("people/list")) - 1
    emails = [f"{invited + i}@example.com" for i in range(len(homes))]
    for email in emails:
        admin.call("people/invite", name=email, email=email, role="resident")
    for code in wait_for_log(r"/reset#([\w.-]+)", invited + len(homes))[invited:]:
        Client().call("reset/set_password", code=code, password="a-password")
    ids = {person["email"]: person["id"] for person in admin.call("people/list")}
    for email, home in zip(emails, homes):
        admin.call("residents/move_in", person_id=ids[email], apartment_id=home["id"])
    return [signed_in(email) for email in emails]


def every_day(start, end):
    first_day = str(date.today() - timedelta(days=1))
    return {"first_day": first_day, "weekdays": WEEKDAYS, "from": start, "to": end}


def reserve(resident, number, until="12:00"):
    """Reserves every morning, in hours that differ a little with `number`."""
    resident.call("my_hours/reserve", hours=every_day(f"04:{number:02}", until))


def fill_every_floor(admin):
    """Puts as many hours behind each strip as a full tower would, with one resident to a floor."""
    apartment = {"number": "1 whole", "floor": 1, "strips": STRIPS}
    admin.call("apartments/add", apartment=apartment, up_to_floor=200)
    homes = [it for it in admin.call("apartments/list") if it["apartment"]["strips"] == STRIPS]
    residents = move_residents_in(admin, homes)
    with ThreadPoolExecutor(8) as pool:
        list(pool.map(lambda it: [reserve(it, n, until="05:05") for n in range(49)], residents))
    return residents


def set_landings(admin, landings):
    tower = admin.call("setup/current")
    admin.call("setup/save", change={"was": tower, "now": tower | {"landings": landings}})


def time_overview(admin, label):
    """Returns the first offers, and the quickest of three times."""
    times = []
    for _ in range(3):
        started = time.monotonic()
        strips = admin.call("strips/overview")["strips"]
        times.append(time.monotonic() - started)
    print(f"{min(times) * 1000:6.0f} ms  the list of strips, {label}")
    assert len(strips) == 96
    return [it.get("first_offer") for it in strips], min(times)


def plan_with_no_free_time(admin, resident, label):
    """One resident's hours rule out every time. Returns how long the list of strips then takes."""
    always = every_day("00:00", "00:00")
    resident.call("my_hours/reserve", hours=always)
    offers, seconds = time_overview(admin, label)
    assert not any(offers)
    week = admin.call("strips/week", strip="N1")
    assert all(slot.get("obstacle") for day in week for slot in day["slots"])
    resident.call("my_hours/release", hours=always)
    return seconds


def plan_with_and_without_landings(admin, crowd):
    """The planner's worst case is when only the last hours that it looks at rule each time out.

    With one stage those are the top floor's, and with ten they're in the lowest stage.
    """
    without = plan_with_no_free_time(admin, crowd[-1], "with no landings and no free time")
    assert all(time_overview(admin, "with no landings")[0])
    set_landings(admin, LANDINGS)
    slowest_with = max(
        plan_with_no_free_time(admin, crowd[floor - 1], f"with floor {floor} never free")
        for floor in [20, 100, 200]
    )
    assert all(time_overview(admin, "with nine landings")[0])
    assert slowest_with < 5 * without  # This is loose too, since other tests share the machine.


def first_plan(admin, strip, days_ahead, kept=0):
    day = str(date.today() + timedelta(days=days_ahead))
    slots = admin.call("strips/week", strip=strip, kept=kept, **{"from": day})[0]["slots"]
    return next(slot["plan"] for slot in slots if slot.get("obstacle") is None)


def book_every_strip(admin, lowest_resident):
    for i, strip in enumerate(STRIPS):
        if i == len(STRIPS) // 2:
            # These hours end before the first of the descents that are booked.
            until = str(date.today() + timedelta(days=24))
            always = every_day("00:00", "00:00") | {"last_day": until}
            lowest_resident.call("my_hours/reserve", hours=always)
            assert not any(time_overview(admin, "with half of them booked, and no free time")[0])
            lowest_resident.call("my_hours/release", hours=always)
        admin.call("descents/book", offered=first_plan(admin, strip, 26 + i))


def move_the_rest(admin):
    """Each move puts a plan of ten stages in the history."""
    for kept in range(1, 10):
        seen = admin.call("strips/details", strip="N1")["booked"]
        offered = first_plan(admin, "N1", 130 + kept, kept)
        admin.call("descents/move", seen=seen, offered=offered, kept=kept)
    schedule = admin.call("descents/schedule")
    assert len(schedule["past"]) == 9 and all(len(it["stages"]) == 10 for it in schedule["booked"])
    admin.call("descents/call_off", seen=offered, reason="Wind")
    admin.call("descents/book", offered=first_plan(admin, "N1", 26))


def start_late(admin):
    """A descent at noon has no stop, so every later stage shifts, and has to be judged again."""
    seen = admin.call("strips/details", strip="N1")["booked"]
    day = str(date.today() + timedelta(days=26))
    slots = admin.call("strips/week", strip="N1", **{"from": day})[0]["slots"]
    late = planned = next(slot["plan"] for slot in slots if slot["start"] % 1440 == 720)
    admin.call("descents/move", seen=seen, offered=planned)
    for kept, minutes in enumerate([60] + [1] * 9):
        admin.call("descents/start_late", seen=late, kept=kept, minutes=minutes)
        late = admin.call("strips/details", strip="N1")["booked"]
    delays = [now["start"] - was["start"] for was, now in zip(planned["stages"], late["stages"])]
    assert delays == list(range(60, 70))


def change_tower(admin):
    """A slower pace upsets every descent, and a longer move has to be tried between all of them."""
    tower = admin.call("setup/current")
    try:
        admin.call("setup/save", change={"was": tower, "now": tower | {"minutes_per_floor": 2}})
        raise SystemExit("the pace was changed")
    except urllib.error.HTTPError as refusal:
        assert re.findall(r"\b[NESW]\d+", json.load(refusal)["message"]) == STRIPS
    admin.call("setup/save", change={"was": tower, "now": tower | {"minutes_to_move": 10}})


def narrow_a_home(admin, resident):
    """The resident of a whole floor loses one of its 96 strips."""
    whole = resident.call("my_home/standing")["resident"]["apartment"]
    home = next(it for it in admin.call("apartments/list") if it["apartment"] == whole)
    change = {"was": whole, "now": whole | {"strips": STRIPS[:-1]}}
    admin.call("apartments/update", id=home["id"], change=change)
    shown = resident.call("my_home/standing")["resident"]
    assert shown["edit_notice"]["strips"] == STRIPS
    assert [it["visit"]["strip"] for it in shown["changes"]] == ["N1"]
    resident.call("my_home/dismiss_home_edit", seen=shown["edit_notice"])
    assert resident.call("my_home/standing")["resident"].get("edit_notice") is None


def move_someone_out(admin, first_resident):
    person = next(it for it in admin.call("people/list") if it["email"] == "0@example.com")
    admin.call("residents/move_out", person_id=person["id"], number=person["apartment"])
    notice = first_resident.call("my_home/move_out_notice")
    assert notice["number"] == "100"
    first_resident.call("my_home/dismiss_notice", seen=notice)
    assert first_resident.call("my_home/move_out_notice") is None


def run():
    wait_for_log("listening on", 1)
    admin = signed_in("admin@example.com")
    build_tower(admin)
    residents = move_residents_in(admin, admin.call("apartments/list")[:RESIDENTS])
    for resident in residents:
        for number in range(49):
            reserve(resident, number)
    crowd = fill_every_floor(admin)
    plan_with_and_without_landings(admin, crowd)

    book_every_strip(admin, crowd[0])
    move_the_rest(admin)
    start_late(admin)
    reserve(residents[0], 49)
    home = admin.call("apartments/list")[0]
    change = {"was": home["apartment"], "now": home["apartment"] | {"number": "Lobby"}}
    admin.call("apartments/update", id=home["id"], change=change)
    visits = residents[0].call("my_home/standing")["resident"]["visits"]
    assert len(visits) == 8 and all(visit["span"]["start"] % 1440 >= 720 for visit in visits)

    assert admin.call("descents/clashing") == []
    change_tower(admin)
    narrow_a_home(admin, crowd[0])
    move_someone_out(admin, residents[0])

    for route, seconds in slowest.items():
        print(f"{seconds * 1000:6.0f} ms  {route}")
    assert max(slowest.values()) < SLOWEST_ALLOWED


settings = {"ADMIN_EMAIL": "admin@example.com", "ADMIN_PASSWORD": "a-password", "SMTP": "log"}
with LOG.open("w") as log:
    server = subprocess.Popen(os.environ["PROGRAM"], env=os.environ | settings, stdout=log, stderr=log)
    try:
        run()
    finally:
        server.terminate()
        server.wait()
