#!/usr/bin/env python3
"""Fills the built server to its limits, kills it, and checks that it goes on where it stopped."""
from helpers import (
    LIBRARIAN, MACHINES, WAITING, call, check_in, fill_line, install, install_all, join, line,
    machine_list, move_up, seat_all, server, together, waits,
)


def main():
    with server():
        machines = install_all()
        assert install(MACHINES, 409)["error"] == "too_many_machines"
        tickets = fill_line()
        assert join(WAITING, 409)["error"] == "line_full"
        numbers = [entry["number"] for entry in line()]
        assert len(numbers) == WAITING

        passed, moved = numbers[: WAITING // 4], numbers[WAITING // 4 :]
        together("moves up", move_up, reversed(moved))
        assert [entry["number"] for entry in line()] == sorted(moved) + passed

        assert len({screen["number"] for screen in seat_all(machines, tickets)}) == MACHINES
        last_seen = together("check-ins", check_in, machines)[0]
        last_line = line()

    with server():
        assert line() == last_line and last_line[0]["is_moved_up"]
        listed = machine_list()
        assert [machine["screen"]["show"] for machine in listed] == ["session"] * MACHINES

        call("POST", "/machines/pc-0/pause", token=LIBRARIAN, status=204)
        ticket = call("GET", "/tickets/" + tickets[last_seen["number"]]["id"])
        assert ticket["status"] == {"is": "waiting", "position": 1}, ticket
        assert ticket["guaranteed_seconds_left"] == last_seen["guaranteed_seconds_left"], ticket

        assert sum(kind["waiting_now"]["count"] for kind in waits()) == WAITING - MACHINES + 1
        assert sum(kind["called_in_last_day"]["count"] for kind in waits()) == MACHINES


if __name__ == "__main__":
    main()
