#!/bin/sh
# Checks that the built program, $PROGRAM, keeps its plan up to date whatever becomes of standard
# output. It runs in an empty folder.
set -eu

python3 - <<'END'
import os, pty, select, subprocess, time

def at(seconds): return time.strftime("%F %T", time.gmtime(time.time() + seconds))

def wait_for(what, test):
    give_up = time.time() + 20
    while not test():
        assert time.time() < give_up, f"still not true: {what}"
        time.sleep(0.05)

def plays_on(folder, output, upset, afterward=lambda: None):
    plan = f"{folder}/out/plan.txt"
    os.makedirs(folder)
    scheduler = subprocess.Popen(
        [os.environ["PROGRAM"], folder, f"{folder}/out", "--twilight", at(7200)],
        stdout=output, stderr=subprocess.DEVNULL)
    try:
        wait_for("there's a plan", lambda: os.path.exists(plan))
        upset()
        for name in ["first", "second", "third"]:
            with open(f"{folder}/{name}", "w") as file:
                file.write(f"target: M31\nlength: 1m\nearliest: {at(600)}\n"
                           f"latest: {at(3600)}\npriority: 1\n")
            wait_for(f"{name} is planned ({folder})", lambda: name in open(plan).read())
        afterward()
    finally:
        scheduler.kill()
        scheduler.wait()

# The operator presses Ctrl-S, and after Ctrl-Q sees all that has changed.
keys, terminal = pty.openpty()
shown = b""

def has_shown_all():
    global shown
    if select.select([keys], [], [], 0)[0]: shown += os.read(keys, 65536)
    return 0 <= shown.find(b"first") < shown.find(b"second") < shown.find(b"third")

def resume():
    os.write(keys, b"\x11")
    wait_for("each change is shown", has_shown_all)

plays_on("paused", terminal, lambda: os.write(keys, b"\x13"), resume)

reader, writer = os.pipe()
plays_on("closed", writer, lambda: os.close(reader))
plays_on("full", open("/dev/full", "w"), lambda: None)
END
