#!/usr/bin/env python3
"""Has every machine of a full library call a patron, and then keeps the server down for two minutes.
It does that twice, which sets every machine aside.

Run it in an empty folder, with the built server's path in PROGRAM and a free port in PORT.
"""
import sys
import time
from pathlib import Path

sys.path.insert(0, str(Path(__file__).resolve().parent.parent / "test"))
from helpers import (
    MACHINES, WAITING, check_in, fill_line, install_all, line, machine_list, refill_line, server,
    together, waits,
)


def main():
    with server():
        machines = install_all()
        fill_line()
        called = sorted(screen["number"] for screen in together("calls", check_in, machines))
        refill_line()
        together("check-ins while calling", check_in, machines)

    time.sleep(121)
    with server():
        [first] = together("check-in that takes back every call", check_in, machines[:1])
        assert first["seconds_to_arrive"] == 300, first
        called.remove(first["number"])

        waiting = line()
        assert [ticket["number"] for ticket in waiting[: len(called)]] == called
        assert [ticket["is_displaced"] for ticket in waiting] == [True] * len(called) + [False] * WAITING

        screens = together("new calls", check_in, machines[1:])
        assert all(screen["seconds_to_arrive"] == 300 for screen in screens)
        listed = machine_list()
        assert [machine["missed_calls"] for machine in listed] == [0] * MACHINES
        assert not any(machine["is_set_aside"] for machine in listed)

    time.sleep(121)
    with server():
        screens = together("check-in that sets every machine aside", check_in, machines[:1])
        screens += together("check-ins while set aside", check_in, machines[1:])
        assert screens == [{"show": "free"}] * MACHINES
        listed = machine_list()
        assert all(machine["is_set_aside"] for machine in listed)
        assert not any(kind["working_machines"] for kind in waits())


if __name__ == "__main__":
    main()
