"""Helpers for the scripts here and in slow/, which run the built server. This isn't a script itself.

A script runs in an empty folder, with the built server's path in PROGRAM and a free port in PORT.
"""
import http.client
import json
import os
import secrets
import subprocess
import time
from concurrent.futures import ThreadPoolExecutor
from contextlib import contextmanager
from datetime import datetime, timedelta, timezone

MACHINES, WAITING, CLOSURES = 1000, 2000, 400
KINDS = ["short_stay", "ordinary", "scanner", "accessible", "accessible_scanner"]
LIBRARIAN = secrets.token_hex(16)


def send(method, path, body=None, token=None, kiosk=1):
    """Returns the reply's status and body. Each kiosk has an address of its own."""
    connection = http.client.HTTPConnection(
        "127.0.0.1", int(os.environ["PORT"]), timeout=30, source_address=(f"127.0.0.{kiosk}", 0)
    )
    headers = {"content-type": "application/json"}
    if token:
        headers["authorization"] = f"Bearer {token}"
    connection.request(method, path, None if body is None else json.dumps(body), headers)
    response = connection.getresponse()
    text = response.read()
    connection.close()
    return response.status, json.loads(text) if text.startswith(b"{") else text


def call(method, path, body=None, token=None, status=200, kiosk=1):
    answered, reply = send(method, path, body, token, kiosk)
    assert answered == status, (method, path, answered, reply)
    return reply


@contextmanager
def server():
    settings = {**os.environ, "LIBRARIAN_TOKENS": f"lee:{LIBRARIAN}", "DATA": "data"}
    with open("server.log", "a") as log:
        process = subprocess.Popen([os.environ["PROGRAM"]], env=settings, stderr=log)
    try:
        for _ in range(300):
            try:
                call("GET", "/healthz")
                break
            except ConnectionError:
                time.sleep(0.1)
        yield
    finally:
        process.kill()
        process.wait()


def together(title, action, items):
    began = time.monotonic()
    with ThreadPoolExecutor(8) as pool:
        results = list(pool.map(action, items))
    print(f"{len(results)} {title} took {time.monotonic() - began:.1f} s")
    return results


def install(i, status=201):
    machine = {"name": f"pc-{i}", "kind": KINDS[i % len(KINDS)]}
    return call("POST", "/machines", machine, LIBRARIAN, status)


def join(i, status=201):
    # Each kiosk stays under the limit for one address.
    needs = {"needs": KINDS[i % len(KINDS)]}
    return call("POST", "/tickets", needs, status=status, kiosk=2 + i // 100)


def check_in(machine):
    return call("POST", "/machine/check-in", {"shows_warning": False}, machine["key"])


def seat(machine, tickets):
    """Has the machine call a patron, who sits down. Returns its screen."""
    pin = tickets[check_in(machine)["number"]]["pin"]
    return call("POST", "/machine/start", {"pin": pin}, machine["key"])


def line():
    return call("GET", "/line", token=LIBRARIAN)["line"]


def machine_list():
    return call("GET", "/machines", token=LIBRARIAN)["machines"]


def waits():
    return call("GET", "/waits", token=LIBRARIAN)["waits"]


def move_up(number):
    call("POST", f"/line/{number}/move-up", token=LIBRARIAN, status=204)


def close_daily(starts_in, lasts, count=CLOSURES, status=204):
    now = datetime.now(timezone.utc)

    def moment(day, seconds):
        at = now + timedelta(days=day, seconds=seconds)
        return at.isoformat(timespec="milliseconds").replace("+00:00", "Z")

    closures = [
        {"from": moment(day, starts_in), "until": moment(day, starts_in + lasts)} for day in range(count)
    ]
    call("PUT", "/closures", {"closures": closures}, LIBRARIAN, status)
    return closures


def install_all():
    return together("new machines", install, range(MACHINES))


def fill_line():
    """Returns the tickets by number."""
    return {ticket["number"]: ticket for ticket in together("joins", join, range(WAITING))}


def refill_line():
    """For when every machine has taken a patron from a full line."""
    together("joins that fill the line again", join, range(WAITING, WAITING + MACHINES))


def seat_all(machines, tickets):
    return together("calls and starts", lambda machine: seat(machine, tickets), machines)


def fill_library():
    """Seats a patron at every machine for their usual time, and fills the line behind them."""
    machines = install_all()
    seat_all(machines, fill_line())
    refill_line()
    return machines
