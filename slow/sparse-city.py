#!/usr/bin/env python3
"""Calls each route that reads the whole map in a very large city, and accepts its own proposal."""
import os, sys

sys.path.append(os.path.join(os.path.dirname(__file__), "../test"))
from harness import call, count_broken, load, server
from sparse import load_city


with server():
    load_city()
    broken = count_broken()
    proposal = call("/proposal?max_arms=100")
    for skip_unfit in [False, True]:
        accepted = call("/proposal/accept", {"arms": proposal["arms"], "skip_unfit": skip_unfit})
        assert len(accepted["arms"]) == 100 and accepted["rescued"] == proposal["rescued"]
        assert count_broken() == broken - len(proposal["rescued"])

        rescue = proposal["rescued"][0]
        trails = f"/destinations/{rescue['destination_id']}/trails"
        assert call(f"{trails}/{rescue['start_id']}")["trail"] in call(trails)["trails"]
        load(f"delete from arm where id >= {accepted['arms'][0]['id']}")
