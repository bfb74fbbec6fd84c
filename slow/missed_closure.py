#!/usr/bin/env python3
"""Keeps a full library's server down through a whole closure, so that every session fails at once.

Run it in an empty folder, with the built server's path in PROGRAM and a free port in PORT.
"""
import sys
import time
from pathlib import Path

sys.path.insert(0, str(Path(__file__).resolve().parent.parent / "test"))
from helpers import MACHINES, check_in, close_daily, fill_library, line, server, together


def main():
    with server():
        machines = fill_library()
        close_daily(starts_in=0, lasts=125)

    time.sleep(126)
    with server():
        [first] = together("first check-in", check_in, machines[:1])
        assert first["show"] == "calling", first
        assert [ticket["is_displaced"] for ticket in line()] == [True] * (MACHINES - 1)


if __name__ == "__main__":
    main()
