"""A very large city that has few signs. SIDE sets its size.

It's a square grid with a tenth of its walkways left out, and its ids in random order. Each
destination is signed from five junctions nearby, and lacks one arm that a trail needs.
"""
import heapq, os, random
from decimal import Decimal

from harness import load_map

SIDE = int(os.environ.get("SIDE", 360))
DESTINATIONS, NEARBY, CAPACITY = 200, 300, 20


def ways_to(goal, exits):
    """The first walkway, bearing and next junction of the shortest walk, from each one nearby."""
    ways, queue = {}, [(0, goal, ())]
    while queue and len(ways) < NEARBY:
        metres, here, way = heapq.heappop(queue)
        if here not in ways:
            ways[here] = way
            for walkway, bearing, there, length in exits[here]:
                heapq.heappush(queue, (metres + length, there, (walkway, (bearing + 180) % 360, here)))
    return ways


def stops_short(here, heading, signed, exits):
    """Whether someone who keeps straight on comes to a fork or an end, before any signed junction."""
    while ahead := [there for _, bearing, there, _ in exits[here] if bearing == heading]:
        here = ahead[0]
        if here in signed:
            return False
    return len(exits[here]) != 2


def load_city():
    """Returns the arm that each destination lacks."""
    rng = random.Random(1)
    ids = rng.sample(range(1, SIDE * SIDE + 1), SIDE * SIDE)
    pairs = [(ids[at], ids[at + 1], 90) for at in range(len(ids)) if (at + 1) % SIDE != 0]
    pairs += [(ids[at], ids[at + SIDE], 180) for at in range(len(ids) - SIDE)]
    walkways, exits = [], {junction: [] for junction in ids}
    for here, there, bearing in rng.sample(pairs, len(pairs) * 9 // 10):
        metres = Decimal(rng.randrange(4000, 12000)) / 100
        walkways.append((here, there, metres, bearing, (bearing + 180) % 360))
        exits[here].append((len(walkways), bearing, there, metres))
        exits[there].append((len(walkways), (bearing + 180) % 360, here, metres))

    goals = rng.sample([junction for junction in ids if len(exits[junction]) == 4], DESTINATIONS)
    arms, posts, missing = [], set(), []
    for destination, goal in enumerate(goals, 1):
        ways, signed, turnings = ways_to(goal, exits), {}, []
        for here in rng.sample(list(ways)[NEARBY // 2 :], 5):
            heading = ways[here][1]
            while here != goal:
                signed[here], bearing, there = ways[here]
                if bearing != heading:
                    turnings.append((here, heading))
                here, heading = there, bearing
        posts.update(signed)
        gap, _ = rng.choice([way for way in turnings if stops_short(*way, {goal, *signed}, exits)])
        missing.append({"junction_id": gap, "destination_id": destination, "walkway_id": signed.pop(gap)})
        arms += [(junction, destination, walkway) for junction, walkway in signed.items()]

    load_map([False] * len(ids), walkways, goals, posts, CAPACITY, arms)
    return missing
