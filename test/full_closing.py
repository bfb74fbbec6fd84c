#!/usr/bin/env python3
"""Sends a full library the longest list of closures, and checks that last call empties its line."""
import time

from helpers import (
    CLOSURES, MACHINES, WAITING, call, check_in, close_daily, fill_library, join, line, server,
    together, waits,
)


def main():
    with server():
        closures = close_daily(starts_in=7200, lasts=3600)
        close_daily(starts_in=0, lasts=3600, count=CLOSURES + 1, status=400)
        assert call("GET", "/closures")["closures"] == closures
        machines = fill_library()
        assert len(line()) == WAITING

        close_daily(starts_in=0, lasts=3600)
        began = time.monotonic()
        while line():
            assert time.monotonic() - began < 15
            time.sleep(0.1)

        assert sum(kind["never_called_in_last_day"]["count"] for kind in waits()) == WAITING
        assert sum(kind["called_in_last_day"]["count"] for kind in waits()) == MACHINES

        assert join(0, 409)["error"] == "closed"
        screens = together("check-ins while closed", check_in, machines)
        assert [screen["show"] for screen in screens] == ["session"] * MACHINES


if __name__ == "__main__":
    main()
