#!/usr/bin/env python3
"""Checks that the built program keeps its plan up to date whatever becomes of standard output."""
import contextlib, os, pty, select, time
from observatory import HOUR, MINUTE, Scheduler, block_text, in_new_folder, write

began = time.time()

@contextlib.contextmanager
def night(title, output):
    with in_new_folder(title):
        with Scheduler(began + 2 * HOUR, within=20, plan_folder="in/out",
                       stdout=output) as scheduler:
            yield scheduler

def plan_three_blocks(scheduler):
    for name in ["first", "second", "third"]:
        write(f"in/{name}", block_text(began + 10 * MINUTE, began + HOUR, length=MINUTE))
        scheduler.wait_for(f"{name} is planned", lambda: name in scheduler.starts())

# The operator presses Ctrl-S, and after Ctrl-Q sees all that has changed.
keys, terminal = pty.openpty()
shown = bytearray()

def has_shown_all():
    if select.select([keys], [], [], 0)[0]: shown.extend(os.read(keys, 65536))
    return 0 <= shown.find(b"first") < shown.find(b"second") < shown.find(b"third")

with night("paused", terminal) as scheduler:
    os.write(keys, b"\x13")
    plan_three_blocks(scheduler)
    os.write(keys, b"\x11")
    scheduler.wait_for("each change is shown", has_shown_all)

reader, writer = os.pipe()
with night("closed", writer) as scheduler:
    os.close(reader)
    plan_three_blocks(scheduler)

with night("full", open("/dev/full", "w")) as scheduler:
    plan_three_blocks(scheduler)
