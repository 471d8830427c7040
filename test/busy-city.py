#!/usr/bin/env python3
"""Walks a very large city to accept arms, while others read trails. Nobody is refused.

The server has one core, so a request that holds it is sure to catch others in mid-transaction.
"""
import signal, time
from concurrent.futures import ThreadPoolExecutor

from harness import call, server
from sparse import load_city

READERS = 2


def hold_up(process):
    """Makes the walk seconds longer, so that a fast machine shows what a slow or busy one would."""
    time.sleep(1)
    process.send_signal(signal.SIGSTOP)
    time.sleep(4)
    process.send_signal(signal.SIGCONT)


def accept_while_others_read(process, body):
    def read_trails():
        while not reply.done():
            assert call("/destinations/1/trails")["trails"]

    with ThreadPoolExecutor(1 + READERS) as pool:
        reply = pool.submit(call, "/proposal/accept", body)
        readers = [pool.submit(read_trails) for _ in range(READERS)]
        hold_up(process)
        answer = reply.result()
        for reader in readers:
            reader.result()
        return answer


def destinations_of(items):
    return {item["destination_id"] for item in items}


with server(STET_CORES="1") as process:
    missing = load_city()
    for arms, skip_unfit in [(missing[:100], False), (missing[100:], True)]:
        accepted = accept_while_others_read(process, {"arms": arms, "skip_unfit": skip_unfit})
        assert len(accepted["arms"]) == 100
        assert destinations_of(accepted["rescued"]) == destinations_of(arms)
