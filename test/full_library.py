#!/usr/bin/env python3
"""Fills the built server to its limits, kills it, and checks that it goes on where it stopped."""
import http.client
import json
import os
import secrets
import subprocess
import time
from concurrent.futures import ThreadPoolExecutor
from contextlib import contextmanager

MACHINES, WAITING = 1000, 2000
KINDS = ["short_stay", "ordinary", "scanner", "accessible", "accessible_scanner"]
LIBRARIAN = secrets.token_hex(16)


def call(method, path, body=None, token=None, status=200, kiosk=1):
    connection = http.client.HTTPConnection(
        "127.0.0.1", int(os.environ["PORT"]), timeout=30, source_address=(f"127.0.0.{kiosk}", 0)
    )
    headers = {"content-type": "application/json"}
    if token:
        headers["authorization"] = f"Bearer {token}"
    connection.request(method, path, None if body is None else json.dumps(body), headers)
    response = connection.getresponse()
    text = response.read()
    connection.close()
    assert response.status == status, (method, path, response.status, text)
    return json.loads(text) if text.startswith(b"{") else text


@contextmanager
def server():
    settings = {**os.environ, "LIBRARIAN_TOKENS": f"lee:{LIBRARIAN}", "DATA": "data"}
    with open("server.log", "a") as log:
        process = subprocess.Popen([os.environ["PROGRAM"]], env=settings, stderr=log)
    try:
        for _ in range(300):
            try:
                call("GET", "/healthz")
                break
            except ConnectionError:
                time.sleep(0.1)
        yield
    finally:
        process.kill()
        process.wait()


def together(title, action, items):
    began = time.monotonic()
    with ThreadPoolExecutor(8) as pool:
        results = list(pool.map(action, items))
    print(f"{len(results)} {title} took {time.monotonic() - began:.1f} s")
    return results


def install(i, status=201):
    machine = {"name": f"pc-{i}", "kind": KINDS[i % len(KINDS)]}
    return call("POST", "/machines", machine, LIBRARIAN, status)


def join(i, status=201):
    # Each kiosk stays under the limit for one address.
    needs = {"needs": KINDS[i % len(KINDS)]}
    return call("POST", "/tickets", needs, status=status, kiosk=2 + i // 100)


def check_in(machine):
    return call("POST", "/machine/check-in", {"shows_warning": False}, machine["key"])


def line():
    return call("GET", "/line", token=LIBRARIAN)["line"]


def move_up(number):
    call("POST", f"/line/{number}/move-up", token=LIBRARIAN, status=204)


def main():
    with server():
        machines = together("new machines", install, range(MACHINES))
        assert install(MACHINES, 409)["error"] == "too_many_machines"
        tickets = {ticket["number"]: ticket for ticket in together("joins", join, range(WAITING))}
        assert join(WAITING, 409)["error"] == "line_full"
        numbers = [entry["number"] for entry in line()]
        assert len(numbers) == WAITING

        passed, moved = numbers[: WAITING // 4], numbers[WAITING // 4 :]
        together("moves up", move_up, reversed(moved))
        assert [entry["number"] for entry in line()] == sorted(moved) + passed

        def seat(machine):
            ticket = tickets[check_in(machine)["number"]]
            return call("POST", "/machine/start", {"pin": ticket["pin"]}, machine["key"])["number"]

        assert len(set(together("calls and starts", seat, machines))) == MACHINES
        last_seen = together("check-ins", check_in, machines)[0]
        last_line = line()

    with server():
        assert line() == last_line and last_line[0]["is_moved_up"]
        listed = call("GET", "/machines", token=LIBRARIAN)["machines"]
        assert [machine["screen"]["show"] for machine in listed] == ["session"] * MACHINES

        call("POST", "/machines/pc-0/pause", token=LIBRARIAN, status=204)
        ticket = call("GET", "/tickets/" + tickets[last_seen["number"]]["id"])
        assert ticket["status"] == {"is": "waiting", "position": 1}, ticket
        assert ticket["guaranteed_seconds_left"] == last_seen["guaranteed_seconds_left"], ticket

        waits = call("GET", "/waits", token=LIBRARIAN)["waits"]
        assert sum(kind["waiting_now"]["count"] for kind in waits) == WAITING - MACHINES + 1
        assert sum(kind["called_in_last_day"]["count"] for kind in waits) == MACHINES


if __name__ == "__main__":
    main()
