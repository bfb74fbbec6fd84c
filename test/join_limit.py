#!/usr/bin/env python3
"""Checks the limit on one address's joins. It's a script because a scene's clients share an address."""
from helpers import call, install, line, send, server

TICKET = {"needs": "short_stay"}


def main():
    with server():
        install(0)
        replies = [send("POST", "/tickets", TICKET, kiosk=2) for _ in range(200)]
        statuses = [status for status, _ in replies]
        assert statuses[:120] == [201] * 120 and 429 in statuses[120:], statuses

        accepted = [ticket["number"] for status, ticket in replies if status == 201]
        assert [entry["number"] for entry in line()] == accepted
        call("POST", "/tickets", TICKET, status=201, kiosk=3)


if __name__ == "__main__":
    main()
