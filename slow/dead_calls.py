#!/usr/bin/env python3
"""Has every machine of a full library call a patron, and then keeps the server down for two minutes.
It does that twice, which sets every machine aside.

Run it in an empty folder, with the built server's path in PROGRAM and a free port in PORT.
"""
import sys
import time
from pathlib import Path

sys.path.insert(0, str(Path(__file__).resolve().parent.parent / "test"))
from full_library import LIBRARIAN, MACHINES, WAITING, call, check_in, install, join, server, together


def main():
    with server():
        machines = together("new machines", install, range(MACHINES))
        together("joins", join, range(WAITING))
        called = sorted(screen["number"] for screen in together("calls", check_in, machines))
        together("joins that fill the line again", join, range(WAITING, WAITING + MACHINES))
        together("check-ins while calling", check_in, machines)

    time.sleep(121)
    with server():
        [first] = together("check-in that takes back every call", check_in, machines[:1])
        assert first["seconds_to_arrive"] == 300, first
        called.remove(first["number"])

        line = call("GET", "/line", token=LIBRARIAN)["line"]
        assert [ticket["number"] for ticket in line[: len(called)]] == called
        assert [ticket["is_displaced"] for ticket in line] == [True] * len(called) + [False] * WAITING

        screens = together("new calls", check_in, machines[1:])
        assert all(screen["seconds_to_arrive"] == 300 for screen in screens)
        listed = call("GET", "/machines", token=LIBRARIAN)["machines"]
        assert [machine["missed_calls"] for machine in listed] == [0] * MACHINES
        assert not any(machine["is_set_aside"] for machine in listed)

    time.sleep(121)
    with server():
        screens = together("check-in that sets every machine aside", check_in, machines[:1])
        screens += together("check-ins while set aside", check_in, machines[1:])
        assert screens == [{"show": "free"}] * MACHINES
        listed = call("GET", "/machines", token=LIBRARIAN)["machines"]
        assert all(machine["is_set_aside"] for machine in listed)
        waits = call("GET", "/waits", token=LIBRARIAN)["waits"]
        assert not any(kind["working_machines"] for kind in waits)


if __name__ == "__main__":
    main()
