#!/usr/bin/env python3
"""Keeps blocks' files on the move under the built program, faster than it can list them."""
import contextlib, itertools, os, threading, time
from observatory import HOUR, Scheduler, block_text, closure, in_new_folder, write

t, count = int(time.time()) + HOUR, int(os.environ.get("COUNT", 300))

def blocks_by_target(scheduler):
    return {entry["block"]["target"]: (entry["id"], entry["name"]) for entry in scheduler.entries()}

# `names` says where each block's file is.
def move(names, block, name):
    os.rename(f"in/{names[block]}", f"in/{name}")
    names[block] = name

def rename_each(names, turn): move(names, 1 + turn % (count - 1), f"n{turn}")

def rename_one(names, turn): move(names, 1, f"n{turn}")

def rename_subfolder(names, turn):
    os.rename(f"in/{os.path.dirname(names[0])}", f"in/d{turn}")
    names[0] = f"d{turn}/a"

@contextlib.contextmanager
def repeating(step, names, pause):
    done = threading.Event()

    def keep_moving():
        turn = 0
        while not done.wait(pause):
            step(names, turn)
            turn += 1

    mover = threading.Thread(target=keep_moving)
    mover.start()
    try:
        yield
    finally:
        done.set()
        mover.join()

# With no pause, Linux loses reports.
for step, pause in itertools.product([rename_each, rename_one, rename_subfolder], [0.001, 0]):
    title = f"{step.__name__} every {pause} s"
    with in_new_folder(title):
        names = ["d/a"] + [f"a{block}" for block in range(1, count)]
        for target, name in [*enumerate(names), ("pulled", "pulled")]:
            write(f"in/{name}", block_text(t, t + 20000, length=10, target=target))

        with Scheduler(t + 7 * HOUR, "--subfolders", within=15) as scheduler:
            before = blocks_by_target(scheduler)
            with repeating(step, names, pause):
                time.sleep(3)
                os.remove("in/pulled")
                write("out/closed.txt", closure(t + 21000))
                took = scheduler.wait_for("both changes are in", lambda: (
                    scheduler.plan()["dome"]["closures"]
                    and "pulled" not in blocks_by_target(scheduler)))
                print(f"{title}: the changes took {took:.1f} s")

            expected = {f"{block}": (before[f"{block}"][0], name)
                        for block, name in enumerate(names)}
            scheduler.wait_for("each block has its new name",
                               lambda: blocks_by_target(scheduler) == expected)
            assert scheduler.times_logged("withdrawn") == 1
