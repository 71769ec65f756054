#!/usr/bin/env python3
"""Runs the built server on real sockets and files."""
from support.server import Server

with Server() as server:
    row = {"band": "2.4", "channel": 1, "width": 20, "low_mhz": 2402, "max_power": 20}
    server.call("PUT", "/channels", {"channels": [row]}, 204)
