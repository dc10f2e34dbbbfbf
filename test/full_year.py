#!/usr/bin/env python3
"""Fills a field log, fills a year with loans and passes one back and forth, on the built server."""
import datetime
import json
import os
import re
import subprocess
import time
import urllib.error
import urllib.request
import uuid
from concurrent.futures import ThreadPoolExecutor

URL = os.environ["URL"]
GROUPS = [101, 201, 301, 401]
DAYS = 365
TRANSFERS = 200
session = {}


def call(name, /, **arguments):
    headers = {"Content-Type": "application/json", "Origin": URL, **session}
    headers["Idempotency-Key"] = str(uuid.uuid4())
    body = json.dumps(arguments).encode()
    try:
        reply = urllib.request.urlopen(
            urllib.request.Request(f"{URL}/_calls/{name}", body, headers), timeout=30
        )
    except urllib.error.HTTPError as refusal:
        reply = refusal
    if cookies := reply.headers.get_all("Set-Cookie"):
        session["Cookie"] = "; ".join(cookie.split(";")[0] for cookie in cookies)
    return reply.status, json.loads(reply.read() or "null")


def wait_for_server():
    for _ in range(300):
        try:
            return urllib.request.urlopen(f"{URL}/healthz", timeout=5)
        except OSError:
            time.sleep(0.1)
    raise SystemExit("The server didn't start.")


def fill_log():
    today = call("permits/open")[1]["today"]
    dates = {"first": today, "last": str(datetime.date.fromisoformat(today) + datetime.timedelta(1))}
    request = {"change": {"cycle": 100}, "dates": dates, "purpose": "Runs"}
    permit = call("requests/book", signal=201, request=request)[1]
    for cycle in [110, 120, 130, 140]:
        assert call("field_log/add_plan", permit=permit, change={"cycle": cycle})[0] == 200

    def log(plan, seconds):
        trip = {"day": today, "period": "midday", "direction": "eastbound"}
        measured = {**trip, "plan": plan, "seconds": seconds}
        return call("field_log/log_run", permit=permit, measured=measured)[0]

    assert [log(None, seconds) for seconds in [0, 90.5, 3601]] == [400] * 3
    with ThreadPoolExecutor(4) as pool:
        statuses = list(pool.map(lambda run: log(*run), [(None, 1), ("e", 3600)] * 255))
    assert sorted(statuses) == [200] * 500 + [400] * 10

    shown = call("permits/one", number=permit)[1]
    assert [run["number"] for run in shown["runs"]] == list(range(1, 501))
    gap = shown["results"][0]["plans"][0]["effect"]["slower"]
    assert (float(gap["seconds"]), float(gap["percent"])) == (3599, 359900), gap
    seen = {"number": permit, "dates": dates, "log_entries": 504}
    answer = call("counter/give_back", seen=seen, kept="e", findings="")
    assert answer[0] == 200, answer


def fill_year():
    today = datetime.date.fromisoformat(call("permits/open")[1]["today"])

    def book(signal, days_ahead):
        day = str(today + datetime.timedelta(days_ahead))
        request = {"change": {"cycle": 80}, "dates": {"first": day, "last": day}, "purpose": "Runs"}
        return call("requests/book", signal=signal, request=request)[0]

    # This starts tomorrow, so that midnight can pass while it runs.
    asks = [(signal, day) for day in range(1, DAYS + 1) for signal in GROUPS for _ in range(2)]
    with ThreadPoolExecutor(4) as pool:
        statuses = list(pool.map(lambda ask: book(*ask), asks))

    for at in range(0, len(asks), 2):
        assert sorted(statuses[at : at + 2]) == [200, 400], (asks[at], statuses[at : at + 2])
    assert len(call("permits/open")[1]["loans"]) == DAYS * len(GROUPS)


def invite_ann():
    call("people/invite", name="Ann", email="ann@example.com", role="engineer")
    for _ in range(300):
        with open("server.log") as printed:
            if link := re.search(r'/reset#([^"\s]+)', printed.read()):
                sues = dict(session)
                answer = call("reset/set_password", code=link[1], password="a-long-password")
                assert answer[0] == 200, answer
                return session.update(sues)
        time.sleep(0.1)
    raise SystemExit("The invitation wasn't printed.")


def pass_around():
    loan = call("permits/open")[1]["loans"][0]
    number = loan["number"]
    with ThreadPoolExecutor(4) as pool:
        for count in range(TRANSFERS):
            [colleague] = call("permits/colleagues", number=number)[1]
            seen = {"number": number, "dates": loan["dates"], "transfers": count}
            asks = [{"seen": seen, "to_id": colleague["id"]}] * 2
            answers = pool.map(lambda ask: call("counter/transfer", **ask), asks)
            done, stopped = sorted(answers, key=lambda answer: answer[0])
            assert done[0] == 200 and stopped[1]["code"] == "changed_elsewhere", (done, stopped)

    shown = call("permits/one", number=number)[1]
    assert shown["booked_by"] == "Supervisor"
    assert [line["to"] for line in shown["transfers"]] == ["Ann", "Supervisor"] * (TRANSFERS // 2)


settings = {"ADMIN_EMAIL": "sue@example.com", "ADMIN_PASSWORD": "a-long-password", "SMTP": "log"}
with open("server.log", "w") as log:
    server = subprocess.Popen([os.environ["PROGRAM"]], env={**os.environ, **settings}, stderr=log)
    try:
        wait_for_server()
        call("account/sign_in", email="sue@example.com", password="a-long-password")
        call("catalog/load_sample")
        fill_log()
        fill_year()
        invite_ann()
        pass_around()
    finally:
        server.terminate()
        server.wait()
