#!/bin/sh
# Gives the built program, $PROGRAM, a batch of urgent blocks on a full night. It runs in an empty
# folder.
set -eu

python3 - <<'END_OF_PYTHON'
import contextlib, json, os, shutil, subprocess, time

def at(moment): return time.strftime("%F %T", time.gmtime(moment))

def wait_for(what, test):
    began = time.time()
    while not test():
        assert time.time() < began + 15, f"still not true: {what}"
        time.sleep(0.1)
    print(f"{what} after {time.time() - began:.1f} s")

def submit(name, seconds, earliest, latest, priority):
    with open(f"in/{name}", "w") as file:
        file.write(f"target: {name}\nlength: {seconds}s\nearliest: {at(t + earliest)}\n"
                   f"latest: {at(t + latest)}\npriority: {priority}\n")

def close(start, until):
    with open("out/closed.txt", "a") as file: file.write(f"{at(start)}, {until}, rain\n")

def starts():
    plan = json.loads(open("out/plan.txt").read().splitlines()[-1])
    return {entry["name"]: entry.get("start") for entry in plan["entries"]}

@contextlib.contextmanager
def night(blocks):
    os.mkdir("in")
    for n, block in enumerate(blocks): submit(f"s{n:04}", *block)
    submit("late.txt", 600, 540 * 60, 550 * 60, 5)
    scheduler = subprocess.Popen(
        [os.environ["PROGRAM"], "in", "out", "--twilight", at(t + 600 * 60), "--notice", "0s"],
        stdout=subprocess.DEVNULL, stderr=subprocess.DEVNULL)
    try:
        wait_for("there's a plan", lambda: os.path.exists("out/plan.txt"))
        yield starts()
    finally:
        scheduler.kill()
        scheduler.wait()
    for folder in ["in", "out"]: shutil.rmtree(folder)

t = int(time.time()) + 3600

with night([(60, 0, 479 * 60, 1)] * 480) as before:
    for n in range(60): submit(f"u{n}", 60, 0, 479 * 60, 9)
    wait_for("60 have starts", lambda: sum(n[0] == "u" for n, s in starts().items() if s) == 60)
    after = starts()
    assert [after[name] for name in before if after[name] != before[name]] == [None] * 60
    assert after["late.txt"]

with night([(60, 0, 479 * 60, 1)] * 480):
    for n in range(120): submit(f"u{n}", 60, 0, 479 * 60, 9)
    time.sleep(3)
    close(time.time(), "further notice")
    wait_for("601 are unscheduled", lambda: list(starts().values()) == [None] * 601)
END_OF_PYTHON
