#!/usr/bin/env python3
"""Enters 900 players into the built server, chooses and keeps a pitcher, kills it, reads the field back, and edits the pitcher."""
import contextlib
import http.cookiejar
import json
import os
import subprocess
import tempfile
import time
import urllib.request
import uuid

URL = os.environ["URL"].rstrip("/")
LOGIN = {"email": "manager@example.com", "password": "a-long-password"}
PLAYERS = 900
POSITIONS = [
    "pitcher", "catcher", "first_base", "second_base", "third_base",
    "right_shortstop", "left_shortstop", "right_field", "left_field",
]

browser = urllib.request.build_opener(
    urllib.request.ProxyHandler({}), urllib.request.HTTPCookieProcessor(http.cookiejar.CookieJar())
)


def call(export, **arguments):
    headers = {"Content-Type": "application/json", "Origin": URL, "Idempotency-Key": str(uuid.uuid4())}
    request = urllib.request.Request(f"{URL}/_calls/{export}", json.dumps(arguments).encode(), headers)
    with browser.open(request, timeout=30) as reply:
        return json.loads(reply.read() or "null")


def wait_until_healthy():
    for _ in range(300):
        with contextlib.suppress(OSError), browser.open(f"{URL}/healthz", timeout=5):
            return
        time.sleep(0.1)
    raise SystemExit("The server didn't start.")


@contextlib.contextmanager
def server(data):
    settings = {"DATA": data, "ADMIN_EMAIL": LOGIN["email"], "ADMIN_PASSWORD": LOGIN["password"]}
    process = subprocess.Popen([os.environ["PROGRAM"]], env=os.environ | settings)
    try:
        wait_until_healthy()
        call("account/sign_in", **LOGIN)
        yield
    finally:
        process.kill()
        process.wait()


with tempfile.TemporaryDirectory() as folder:
    with server(folder):
        for number in range(PLAYERS):
            position = POSITIONS[number % 9]
            player = call("players/add", profile={"name": f"Player {number}", "best_position": position})
            if number < 45 and position != "left_field":
                call("decisions/record", seen=call("players/get", id=player)["status"], decision="sign")
            if number == 36:
                pitcher = player

        choice = {"place": [pitcher, "pitcher"]}
        call("lineup/choose", choice=choice, seen=call("lineup/preview", choice=choice)["possible"]["changes"])
        call("keeping/start", seen={"player_id": pitcher, "position": "pitcher"})

    with server(folder):
        started = time.monotonic()
        overview = call("field/overview")
        print(f"The field took {time.monotonic() - started:.3f} s.")
        needed = [card for card in overview["players"] if "fills" in str(card["fit"])]
        assert overview["filled"] == 8 and len(overview["players"]) == PLAYERS
        assert [card["profile"]["best_position"] for card in needed] == ["left_field"] * 100
        assert overview["spots"][0]["player"]["id"] == pitcher
        assert [spot["position"] for spot in overview["spots"] if spot["is_kept"]] == ["pitcher"]
        assert call("lineup/preview", choice="best_positions")["possible"]["changes"] == []
        assert len(call("plan/outcome", picks=[])["suggested"]) == 1

        # The pitcher's new position is the only way to fill left field.
        started = time.monotonic()
        profile = {"name": "Player 36", "best_position": "pitcher", "other_positions": ["left_field"]}
        changes = call("lineup/warning", id=pitcher, profile=profile)
        assert [change["ends_keeping"] for change in changes] == [False, True]
        was = {"name": "Player 36", "club": "", "positions": ["pitcher"], "report": ""}
        change = {"was": was, "now": was | {"positions": ["pitcher", "left_field"]}}
        call("players/update", id=pitcher, change=change, confirmed=changes)
        overview = call("field/overview")
        assert overview["filled"] == 9 and not any(spot["is_kept"] for spot in overview["spots"])
        print(f"The edit took {time.monotonic() - started:.3f} s.")
