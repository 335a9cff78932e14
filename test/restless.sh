#!/bin/sh
# Keeps blocks' files on the move under the built program, $PROGRAM, faster than it can list them.
# It runs in an empty folder.
set -eu

python3 - <<'END_OF_PYTHON'
import itertools, json, os, subprocess, threading, time

def at(moment): return time.strftime("%F %T", time.gmtime(moment))

def wait_for(what, test):
    give_up = time.time() + 15
    while not test():
        assert time.time() < give_up, f"still not true: {what}"
        time.sleep(0.1)

def write(path, text):
    with open(path, "w") as file: file.write(text)

def submit(name, target):
    write(f"in/{name}", f"target: {target}\nlength: 10s\nearliest: {at(t)}\n"
                        f"latest: {at(t + 20000)}\npriority: 5\n")

def plan(): return json.loads(open("out/plan.txt").read().splitlines()[-1])

def blocks(): return {e["block"]["target"]: (e["id"], e["name"]) for e in plan()["entries"]}

def move(block, name):
    os.rename(f"in/{names[block]}", f"in/{name}")
    names[block] = name

def rename_each(turn): move(1 + turn % (count - 1), f"n{turn}")

def rename_one(turn): move(1, f"n{turn}")

def rename_subfolder(turn):
    os.rename(f"in/{os.path.dirname(names[0])}", f"in/d{turn}")
    names[0] = f"d{turn}/a"

t, count = int(time.time()) + 3600, int(os.environ.get("COUNT", 300))

# With no pause, Linux loses reports.
for step, pause in itertools.product([rename_each, rename_one, rename_subfolder], [0.001, 0]):
    title = f"{step.__name__} every {pause} s"
    os.makedirs(f"{title}/in/d")
    os.chdir(title)
    names = ["d/a"] + [f"a{block}" for block in range(1, count)]
    for block, name in enumerate(names): submit(name, block)
    submit("pulled", "pulled")
    scheduler = subprocess.Popen(
        [os.environ["PROGRAM"], "--subfolders", "in", "out", "--twilight", at(t + 7 * 3600)],
        stdout=subprocess.DEVNULL, stderr=open("log", "w"))
    done = threading.Event()

    def keep_moving():
        turn = 0
        while not done.wait(pause):
            step(turn)
            turn += 1

    try:
        wait_for("there's a plan", lambda: os.path.exists("out/plan.txt"))
        before = blocks()
        mover = threading.Thread(target=keep_moving)
        mover.start()
        time.sleep(3)
        began = time.time()
        os.remove("in/pulled")
        write("out/closed.txt", f"{at(t + 21000)}, further notice, rain\n")
        wait_for("both changes are in", lambda: plan()["dome"]["closures"] and "pulled" not in blocks())
        print(f"{title}: the changes took {time.time() - began:.1f} s")
        done.set()
        mover.join()
        expected = {f"{block}": (before[f"{block}"][0], name) for block, name in enumerate(names)}
        wait_for("each block has its new name", lambda: blocks() == expected)
        assert open("log").read().count('"msg":"withdrawn"') == 1
    finally:
        done.set()
        scheduler.kill()
        scheduler.wait()
    os.chdir("..")
END_OF_PYTHON
