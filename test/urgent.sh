#!/bin/sh
# Gives the built program, $PROGRAM, a batch of urgent blocks on a full night. It runs in an empty
# folder.
set -eu

python3 - <<'END_OF_PYTHON'
import contextlib, itertools, json, os, random, shutil, subprocess, time

def at(moment): return time.strftime("%F %T", time.gmtime(moment))

def wait_for(what, test):
    began = time.time()
    while not test():
        assert time.time() < began + 15, f"still not true: {what}"
        time.sleep(0.1)
    print(f"{what} after {time.time() - began:.1f} s")

def submit(name, seconds, earliest, latest, priority):
    with open(f"in/{name}", "w") as file:
        file.write(f"target: {name}\nlength: {seconds}s\nearliest: {at(t + earliest)}\n"
                   f"latest: {at(t + latest)}\npriority: {priority}\n")

def close(start, until):
    with open("out/closed.txt", "a") as file: file.write(f"{at(start)}, {until}, rain\n")

def starts():
    plan = json.loads(open("out/plan.txt").read().splitlines()[-1])
    return {entry["name"]: entry.get("start") for entry in plan["entries"]}

@contextlib.contextmanager
def night(blocks):
    os.mkdir("in")
    for n, block in enumerate(blocks): submit(f"s{n:04}", *block)
    submit("late.txt", 600, 540 * 60, 550 * 60, 5)
    scheduler = subprocess.Popen(
        [os.environ["PROGRAM"], "in", "out", "--twilight", at(t + 600 * 60), "--notice", "0s"],
        stdout=subprocess.DEVNULL, stderr=subprocess.DEVNULL)
    try:
        wait_for("there's a plan", lambda: os.path.exists("out/plan.txt"))
        yield starts()
    finally:
        scheduler.kill()
        scheduler.wait()
    for folder in ["in", "out"]: shutil.rmtree(folder)

t = int(time.time()) + 3600

with night([(60, 0, 479 * 60, 1)] * 480) as before:
    for n in range(60): submit(f"u{n}", 60, 0, 479 * 60, 9)
    wait_for("60 have starts", lambda: sum(n[0] == "u" for n, s in starts().items() if s) == 60)
    after = starts()
    assert [after[name] for name in before if after[name] != before[name]] == [None] * 60
    assert after["late.txt"]

with night([(60, 0, 479 * 60, 1)] * 480):
    for n in range(120): submit(f"u{n}", 60, 0, 479 * 60, 9)
    time.sleep(3)
    close(time.time(), "further notice")
    wait_for("601 are unscheduled", lambda: list(starts().values()) == [None] * 601)

# Nights of every shape. Each is filled, gets a quarter as many again, and then loses 90 minutes.
count = int(os.environ.get("COUNT", 480))
mean = 8 * 3600 // count
for shape in itertools.product([False, True], repeat=3):
    mixes_lengths, mixes_windows, mixes_priorities = shape
    random.seed(int(os.environ.get("SEED", 1)))

    def block(priority):
        seconds = random.randint(mean // 2, mean * 3 // 2) if mixes_lengths else mean
        earliest, latest = 0, 8 * 3600 - seconds
        if mixes_windows:
            middle, reach = random.randint(0, latest), random.choice([0, 600, 3600, 14400, 28800])
            earliest, latest = max(middle - reach, 0), min(middle + reach, latest)
        return seconds, earliest, latest, priority + mixes_priorities * random.randrange(4)

    print("mixed lengths, windows and priorities:", shape)
    with night([block(1) for _ in range(count)]) as before:
        for n in range(count // 4): submit(f"u{n}", *block(6))
        wait_for("the batch is in", lambda: len(starts()) == len(before) + count // 4)
        close(t + 7230, at(t + 12630))
        wait_for("the closure is in", lambda: "Dome closed" in open("out/plan.txt").read())
END_OF_PYTHON
