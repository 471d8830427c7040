#!/usr/bin/env python3
"""Runs the built server on a large city, and times each route that reads the whole map.

The city is a square grid with a tenth of its walkways left out. SIDE sets its size.
"""
import os, random
from concurrent.futures import ThreadPoolExecutor
from decimal import Decimal

from harness import call, copy, count_broken, load, load_map, server

SIDE = int(os.environ.get("SIDE", 100))
DESTINATIONS, CAPACITY = 100, 6
VOLUNTEERS, REPORTED_ARMS = 20, 16_000
STAFF = 4


def load_city():
    rng = random.Random(1)
    junctions = range(1, SIDE * SIDE + 1)
    walkways, exits = [], {junction: [] for junction in junctions}
    for here in junctions:
        for there, bearing, is_inside in [
            (here + 1, 90, here % SIDE != 0),
            (here + SIDE, 180, here + SIDE in junctions),
        ]:
            if is_inside and rng.random() < 0.9:
                metres = Decimal(rng.randrange(4000, 12000)) / 100
                walkways.append((here, there, metres, bearing, (bearing + 180) % 360))
                exits[here].append((len(walkways), there))
                exits[there].append((len(walkways), here))

    def blocks_between(a, b):
        return abs((a - 1) // SIDE - (b - 1) // SIDE) + abs((a - 1) % SIDE - (b - 1) % SIDE)

    # Most junctions have a post. Each arm points roughly the right way, but nobody joined them up.
    goals = rng.sample(junctions, DESTINATIONS)
    posts = [junction for junction in junctions if exits[junction] and rng.random() < 0.8]
    arms = []
    for post in posts:
        for at in rng.sample(range(DESTINATIONS), rng.randint(2, CAPACITY)):
            walkway, _ = min(exits[post], key=lambda exit: blocks_between(exit[1], goals[at]))
            arms.append((post, at + 1, walkway))

    is_start = [rng.random() < 0.02 for _ in junctions]
    load_map(is_start, walkways, goals, posts, CAPACITY, arms)


def load_reports():
    load("".join([
        copy("account (name, role)", ((f"V{at}", "volunteer") for at in range(VOLUNTEERS))),
        # These are more open reports than Postgres will hash in its default work_mem.
        f"""insert into report (arm_id, junction_id, destination_id, reporter_id, note)
            select arm.id, junction_id, destination_id, account.id, '' from arm, account
            where arm.id <= {REPORTED_ARMS} and account.role = 'volunteer';""",
        "analyze report;",
    ]))


def check_city():
    broken = count_broken()
    assert len(call("/destinations/1/trails?trust_reports=true")["trails"]) > SIDE
    assert len(call("/survey?trust_reports=true")["destinations"]) == DESTINATIONS

    assert len(call("/proposal?max_arms=100&trust_reports=true")["rescued"]) >= 100
    assert call("/proposal?max_arms=1")["is_best_possible"]
    proposal = call("/proposal?max_arms=100")
    arms, rescued = proposal["arms"], proposal["rescued"]
    print(f"{len(arms)} arms rescue {len(rescued)} of {broken} broken trails")
    assert len(arms) <= 100 <= len(rescued)
    assert call("/proposal/accept", {"arms": arms})["rescued"] == rescued
    assert count_broken() == broken - len(rescued)

    longest = max(rescued, key=lambda rescue: rescue["metres"])
    walk = call(f"/destinations/{longest['destination_id']}/trails/{longest['start_id']}")
    assert walk["trail"]["metres"] == longest["metres"] == sum(step["metres"] for step in walk["steps"])


def check_turns_and_posts():
    broken = count_broken()
    plain = call("/proposal?max_arms=100")
    proposal = call("/proposal?max_arms=100&turn_arms=true&max_posts=100&post_capacity=1000")
    work = {kind: proposal[kind] for kind in ["arms", "turns", "posts"]}
    rescued = proposal["rescued"]
    print({kind: len(items) for kind, items in work.items()}, f"rescue {len(rescued)}")
    assert all(work.values()) and len(work["arms"]) + len(work["turns"]) <= 100
    assert len(rescued) >= len(plain["rescued"])
    assert call("/proposal/accept", work)["rescued"] == rescued
    assert count_broken() == broken - len(rescued)


def check_skipping():
    broken = count_broken()
    proposal = call("/proposal?max_arms=100")
    arms = proposal["arms"]
    by_hand = arms[len(arms) // 2]
    call("/arms", by_hand)

    # Several staff accept the same proposal at once, and each arm is saved for just one of them.
    with ThreadPoolExecutor(STAFF) as pool:
        body = {"arms": arms, "skip_unfit": True}
        replies = list(pool.map(lambda _: call("/proposal/accept", body), range(STAFF)))
    winner, *others = sorted(replies, key=lambda reply: len(reply["skipped"]))
    assert winner["skipped"] == [{**by_hand, "reason": "already_signed"}]
    assert [{key: arm[key] for key in by_hand} for arm in winner["arms"]] == [
        arm for arm in arms if arm != by_hand
    ]
    for reply in others:
        assert reply["arms"] == reply["rescued"] == []
        assert reply["skipped"] == [{**arm, "reason": "already_signed"} for arm in arms]
    assert count_broken() == broken - len(proposal["rescued"])


with server():
    load_city()
    load_reports()
    check_city()
    check_turns_and_posts()
    check_skipping()
