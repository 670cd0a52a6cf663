#!/usr/bin/env python3
"""Runs the built server with 1,000 channels, 200 closures and a forecast for every day that it accepts
ahead, and compares each sheet with a plain model of SPEC.md and NOTES.md."""
import collections
import csv
import datetime
import io
import json
import os
import random
import subprocess
import time
import urllib.request
from concurrent.futures import ThreadPoolExecutor

COORDINATOR = "test-token-of-the-coordinator"
STATION = "test-token-of-the-station"
rng = random.Random(85)
opener = urllib.request.build_opener(urllib.request.ProxyHandler({}))


def call(method, path, token=None, body=None):
    """Raises an error unless the status is a 2xx."""
    headers = {"authorization": f"Bearer {token}", "content-type": "application/json"} if token else {}
    data = None if body is None else json.dumps(body).encode()
    request = urllib.request.Request(os.environ["URL"] + path, data, headers, method=method)
    with opener.open(request, timeout=60) as reply:
        return reply.read().decode("utf-8-sig")


def random_channels(kept=()):
    return [*kept, *rng.sample(sorted(set(range(2000, 30001)) - set(kept)), 1000 - len(kept))]


def random_forecast():
    return [
        {"hour": hour, "luf_khz": rng.randint(0, 12000), "muf_khz": rng.randint(0, 45000)}
        for hour in range(24)
    ]


def put_channels(channels):
    call("PUT", "/channels", COORDINATOR, {"channels_khz": channels})


def upload(day, hours):
    call("PUT", f"/forecasts/{day}", STATION, {"hours": hours})


def random_closure(channels, today):
    first_day = today + datetime.timedelta(rng.randint(-30, 30))
    closure = {
        "channel_khz": rng.choice(channels), "first_day": str(first_day), "start_hour": rng.randint(0, 23),
        "hours": rng.randint(1, 24), "reason": "📻" * 200,
    }
    return rng.choice([closure, closure | {"last_day": str(today + datetime.timedelta(rng.randint(30, 366)))}])


def close(closure):
    return json.loads(call("POST", "/closures", COORDINATOR, closure))["id"]


def closed_channels(closures, end):
    """Lists the channels that are closed in each hour, by going through each closure's days."""
    closed = collections.defaultdict(set)
    for closure in closures:
        start = datetime.datetime.fromisoformat(closure["first_day"]).replace(hour=closure["start_hour"])
        while str(start.date()) <= closure.get("last_day", str(end)):
            for after in range(closure["hours"]):
                at = start + datetime.timedelta(hours=after)
                closed[at.date(), at.hour].add(closure["channel_khz"])
            start += datetime.timedelta(1)
    return closed


def timed(what, action):
    began = time.monotonic()
    result = action()
    print(f"{what} in {time.monotonic() - began:.2f} s")
    return result


def expected_pair(channels, luf, muf):
    """Ranks the eligible channels by their distance from the target, and the lower of two first."""
    target = muf * 85 // 100
    ranked = sorted((khz for khz in channels if luf <= khz <= muf), key=lambda khz: (abs(khz - target), khz))
    if not ranked:
        return "No eligible channel", "No alternate"
    first, *others = ranked
    clear = [khz for khz in others if abs(khz - first) >= 50]
    return str(first), str((clear or others or ["No alternate"])[0])


def check_sheets(channels, forecasts, closures, carried_from=""):
    licensed, closed = set(channels), closed_channels(closures, max(forecasts))
    for day, hours in forecasts.items():
        rows = list(csv.DictReader(io.StringIO(call("GET", f"/plans/{day}/sheet.csv"))))
        expected = [
            expected_pair(licensed - closed[day, hour["hour"]], hour["luf_khz"], hour["muf_khz"])
            for hour in hours
        ]
        assert [(row["Channel (kHz)"], row["Alternate (kHz)"]) for row in rows] == expected, day
        assert {row["Carried over from"] for row in rows} == {carried_from}, day


def run():
    today = datetime.datetime.now(datetime.timezone.utc).date()
    forecasts = {today + datetime.timedelta(days): random_forecast() for days in range(367)}
    channels = random_channels()
    put_channels(channels)
    closures = [random_closure(channels, today) for _ in range(199)]
    for closure in closures:
        close(closure)

    # At first only today has a forecast. The sheet is still there if midnight passes.
    upload(today, forecasts[today])
    tomorrow = today + datetime.timedelta(1)
    check_sheets(channels, {tomorrow: forecasts[today]}, closures, carried_from=str(today))

    for day, hours in forecasts.items():
        upload(day, hours)

    # Midnight may pass during the test, and a past day's plan isn't rebuilt.
    del forecasts[today]

    channels = random_channels(kept=channels[:500])
    timed("rebuilt 367 plans from 1,000 channels", lambda: put_channels(channels))
    check_sheets(channels, forecasts, closures)

    # The last closure that's allowed covers every hour of every plan.
    whole_year = {"channel_khz": channels[0], "first_day": str(today), "start_hour": 0, "hours": 24, "reason": "Radar"}
    last_id = timed("made the 200th closure", lambda: close(whole_year))
    assert timed("sent it again", lambda: close(whole_year)) == last_id
    assert len(json.loads(call("GET", "/closures"))["closures"]) == 200
    assert call("GET", f"/plans/{today + datetime.timedelta(31)}").count("<li>") > 190
    check_sheets(channels, forecasts, closures + [whole_year])
    timed("lifted it", lambda: call("DELETE", f"/closures/{last_id}", COORDINATOR))
    check_sheets(channels, forecasts, closures)

    # The station corrects a week of forecasts while the coordinator changes the channels again.
    channels = random_channels(kept=channels[:500])
    corrected = {day: random_forecast() for day in list(forecasts)[:7]}
    with ThreadPoolExecutor(8) as pool:
        calls = [pool.submit(put_channels, channels)]
        calls += [pool.submit(upload, day, hours) for day, hours in corrected.items()]
        for each in calls:
            each.result()
    check_sheets(channels, forecasts | corrected, closures)


settings = os.environ | {"COORDINATOR_TOKEN": COORDINATOR, "STATION_TOKEN": STATION}
with subprocess.Popen([os.environ["PROGRAM"]], env=settings, stdout=subprocess.PIPE) as server:
    try:
        assert server.stdout.readline().startswith(b"ready")
        run()
    finally:
        server.terminate()
assert server.returncode == 0
