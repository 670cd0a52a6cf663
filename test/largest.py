#!/usr/bin/env python3
"""Runs the built server with 1,000 channels and a forecast for every day that it accepts ahead,
and compares each sheet with a plain model of SPEC.md and NOTES.md."""
import csv
import datetime
import io
import json
import os
import random
import subprocess
import time
import urllib.request
from concurrent.futures import ThreadPoolExecutor

COORDINATOR = "test-token-of-the-coordinator"
STATION = "test-token-of-the-station"
rng = random.Random(85)
opener = urllib.request.build_opener(urllib.request.ProxyHandler({}))


def call(method, path, token=None, body=None):
    """Raises an error unless the status is a 2xx."""
    headers = {"authorization": f"Bearer {token}", "content-type": "application/json"} if token else {}
    data = None if body is None else json.dumps(body).encode()
    request = urllib.request.Request(os.environ["URL"] + path, data, headers, method=method)
    with opener.open(request, timeout=60) as reply:
        return reply.read().decode("utf-8-sig")


def random_channels():
    return rng.sample(range(2000, 30001), 1000)


def random_forecast():
    return [
        {"hour": hour, "luf_khz": rng.randint(0, 12000), "muf_khz": rng.randint(0, 45000)}
        for hour in range(24)
    ]


def put_channels(channels):
    call("PUT", "/channels", COORDINATOR, {"channels_khz": channels})


def upload(day, hours):
    call("PUT", f"/forecasts/{day}", STATION, {"hours": hours})


def expected_pair(channels, luf, muf):
    """Ranks the eligible channels by their distance from the target, and the lower of two first."""
    target = muf * 85 // 100
    ranked = sorted((khz for khz in channels if luf <= khz <= muf), key=lambda khz: (abs(khz - target), khz))
    if not ranked:
        return "No eligible channel", "No alternate"
    first, *others = ranked
    clear = [khz for khz in others if abs(khz - first) >= 50]
    return str(first), str((clear or others or ["No alternate"])[0])


def check_sheets(channels, forecasts):
    for day, hours in forecasts.items():
        rows = csv.DictReader(io.StringIO(call("GET", f"/plans/{day}/sheet.csv")))
        expected = [expected_pair(channels, hour["luf_khz"], hour["muf_khz"]) for hour in hours]
        assert [(row["Channel (kHz)"], row["Alternate (kHz)"]) for row in rows] == expected, day


def run():
    today = datetime.datetime.now(datetime.timezone.utc).date()
    forecasts = {today + datetime.timedelta(days): random_forecast() for days in range(367)}
    put_channels(random_channels())
    for day, hours in forecasts.items():
        upload(day, hours)

    # Midnight may pass during the test, and a past day's plan isn't rebuilt.
    del forecasts[today]

    channels = random_channels()
    began = time.monotonic()
    put_channels(channels)
    print(f"rebuilt 367 plans from 1,000 channels in {time.monotonic() - began:.2f} s")
    check_sheets(channels, forecasts)

    # The station corrects a week of forecasts while the coordinator changes the channels again.
    channels = random_channels()
    corrected = {day: random_forecast() for day in list(forecasts)[:7]}
    with ThreadPoolExecutor(8) as pool:
        calls = [pool.submit(put_channels, channels)]
        calls += [pool.submit(upload, day, hours) for day, hours in corrected.items()]
        for each in calls:
            each.result()
    check_sheets(channels, forecasts | corrected)


settings = os.environ | {"COORDINATOR_TOKEN": COORDINATOR, "STATION_TOKEN": STATION}
with subprocess.Popen([os.environ["PROGRAM"]], env=settings, stdout=subprocess.PIPE) as server:
    try:
        assert server.stdout.readline().startswith(b"ready")
        run()
    finally:
        server.terminate()
assert server.returncode == 0
