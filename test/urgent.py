#!/usr/bin/env python3
"""Gives the built program a batch of urgent blocks on a full night."""
import contextlib, itertools, os, random, time
from observatory import HOUR, MINUTE, Scheduler, block_text, closure, in_new_folder, write

t, count = int(time.time()) + HOUR, int(os.environ.get("COUNT", 480))

# `text_for` gives a block's text from its target and priority.
def submit_batch(names, text_for, priority):
    for name in names: write(f"in/{name}", text_for(name, priority))

def urgent_names(size): return [f"u{n}" for n in range(size)]

@contextlib.contextmanager
def full_night(title, size, text_for):
    with in_new_folder(title):
        submit_batch([f"s{n:04}" for n in range(size)], text_for, priority=1)
        write("in/late.txt", block_text(t + 540 * MINUTE, t + 550 * MINUTE, length=10 * MINUTE))
        with Scheduler(t + 10 * HOUR, "--notice", "0s", within=15) as scheduler:
            yield scheduler

def one_minute(target, priority): return block_text(t, t + 479 * MINUTE, MINUTE, priority, target)

with full_night("60 urgent", 480, one_minute) as scheduler:
    before = scheduler.starts()
    submit_batch(urgent_names(60), one_minute, priority=9)
    took = scheduler.wait_for("60 have starts",
                              lambda: all(map(scheduler.starts().get, urgent_names(60))))
    print(f"60 urgent blocks took {took:.1f} s")
    after = scheduler.starts()
    assert [after[name] for name in before if after[name] != before[name]] == [None] * 60
    assert after["late.txt"]

with full_night("120 urgent", 480, one_minute) as scheduler:
    submit_batch(urgent_names(120), one_minute, priority=9)
    time.sleep(3)
    write("out/closed.txt", closure(time.time()))
    took = scheduler.wait_for("601 are unscheduled",
                              lambda: list(scheduler.starts().values()) == [None] * 601)
    print(f"a closure after 120 urgent blocks took {took:.1f} s")

# Nights of every shape. Each is filled, gets a quarter as many again, and then loses 90 minutes.
mean = 8 * HOUR // count
for shape in itertools.product([False, True], repeat=3):
    mixes_lengths, mixes_windows, mixes_priorities = shape
    random.seed(int(os.environ.get("SEED", 1)))

    def drawn(target, least_priority):
        length = random.randint(mean // 2, mean * 3 // 2) if mixes_lengths else mean
        earliest, latest = 0, 8 * HOUR - length
        if mixes_windows:
            middle, reach = random.randint(0, latest), random.choice([0, 600, 3600, 14400, 28800])
            earliest, latest = max(middle - reach, 0), min(middle + reach, latest)
        priority = least_priority + mixes_priorities * random.randrange(4)
        return block_text(t + earliest, t + latest, length, priority, target)

    title = f"mixed lengths, windows and priorities {shape}"
    with full_night(title, count, drawn) as scheduler:
        total = len(scheduler.starts()) + count // 4
        submit_batch(urgent_names(count // 4), drawn, priority=6)
        batch = scheduler.wait_for("the batch is in", lambda: len(scheduler.starts()) == total)
        write("out/closed.txt", closure(t + 7230, t + 12630))
        closing = scheduler.wait_for("it's closed", lambda: "Dome closed" in scheduler.plan_text())
        print(f"{title}: the batch took {batch:.1f} s, and the closure {closing:.1f} s")
