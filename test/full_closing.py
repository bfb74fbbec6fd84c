#!/usr/bin/env python3
"""Sends a full library the longest list of closures, and checks that last call empties its line."""
import time
from datetime import datetime, timedelta, timezone

from full_library import LIBRARIAN, MACHINES, WAITING, call, check_in, install, join, line, server, together

CLOSURES = 400


def close_daily(starts_in, lasts, count=CLOSURES, status=204):
    now = datetime.now(timezone.utc)

    def moment(day, seconds):
        at = now + timedelta(days=day, seconds=seconds)
        return at.isoformat(timespec="milliseconds").replace("+00:00", "Z")

    closures = [
        {"from": moment(day, starts_in), "until": moment(day, starts_in + lasts)} for day in range(count)
    ]
    call("PUT", "/closures", {"closures": closures}, LIBRARIAN, status)
    return closures


def fill():
    """Seats a patron at every machine for their usual time, and fills the line behind them."""
    machines = together("new machines", install, range(MACHINES))
    tickets = {ticket["number"]: ticket for ticket in together("joins", join, range(WAITING))}

    def seat(machine):
        pin = tickets[check_in(machine)["number"]]["pin"]
        call("POST", "/machine/start", {"pin": pin}, machine["key"])

    together("calls and starts", seat, machines)
    together("joins that fill the line again", join, range(WAITING, WAITING + MACHINES))
    return machines


def main():
    with server():
        closures = close_daily(starts_in=7200, lasts=3600)
        close_daily(starts_in=0, lasts=3600, count=CLOSURES + 1, status=400)
        assert call("GET", "/closures")["closures"] == closures
        machines = fill()
        assert len(line()) == WAITING

        close_daily(starts_in=0, lasts=3600)
        began = time.monotonic()
        while line():
            assert time.monotonic() - began < 15
            time.sleep(0.1)

        waits = call("GET", "/waits", token=LIBRARIAN)["waits"]
        assert sum(kind["never_called_in_last_day"]["count"] for kind in waits) == WAITING
        assert sum(kind["called_in_last_day"]["count"] for kind in waits) == MACHINES

        assert join(0, 409)["error"] == "closed"
        screens = together("check-ins while closed", check_in, machines)
        assert [screen["show"] for screen in screens] == ["session"] * MACHINES


if __name__ == "__main__":
    main()
