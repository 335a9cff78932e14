#!/usr/bin/env python3
"""Gives the built program far more blocks than a night can hold, and checks its plans."""
import os, random, time
from observatory import HOUR, Scheduler, block_text, write

began = int(time.time())
count, longest = int(os.environ.get("COUNT", 1000)), int(os.environ.get("LONGEST", 1800))

def submit_random_blocks(prefix, size, seed):
    random.seed(seed)
    for n in range(size):
        earliest = began + random.randint(3600, 46000)
        latest = earliest + random.choice([0, 600, 3600, 14400, 43200])
        length, priority = random.randint(60, longest), random.randint(1, 10)
        write(f"in/{prefix}{n}", block_text(earliest, latest, length, priority, f"star {n}"))

def check_plan(scheduler, size):
    scheduler.wait_for(f"there are {size} blocks", lambda: len(scheduler.entries()) == size)
    plan, free = scheduler.plan(), 0
    slots = [entry for entry in plan["entries"] if "start" in entry]
    for entry in sorted(slots, key=lambda slot: slot["start"]):
        start, block = entry["start"], entry["block"]
        assert max(free, block["earliest"]) <= start <= block["latest"]
        free = start + block["length"]
    assert free < plan["twilight"]
    busy = sum(entry["block"]["length"] for entry in slots) / (12 * HOUR)
    print(f"{len(slots)} scheduled, {busy:.0%} of the night, after {time.time() - began:.0f} s")
    assert busy > 0.9

submit_random_blocks("a", count, seed=1)
with Scheduler(began + 13 * HOUR, within=60) as scheduler:
    check_plan(scheduler, count)
    submit_random_blocks("b", 10, seed=2)
    check_plan(scheduler, count + 10)
