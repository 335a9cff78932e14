#!/bin/sh
# Closes the dome on the built program, $PROGRAM, with real files and time. It runs in an empty
# folder.
set -eu

python3 - <<'END_OF_PYTHON'
import contextlib, json, os, subprocess, time

def at(moment): return time.strftime("%F %T", time.gmtime(moment))

def wait_for(what, test, seconds=30):
    give_up = time.time() + seconds
    while not test():
        assert time.time() < give_up, f"still not true: {what}"
        time.sleep(0.05)

def write(path, text):
    with open(path, "w") as file: file.write(text)

def submit(name, earliest, latest, seconds=1200):
    write(f"share/in/{name}", f"target: M31\nlength: {seconds}s\nearliest: {at(earliest)}\n"
                              f"latest: {at(latest)}\npriority: 5\n")

def closures(spans): return "".join(f"{at(start)}, {at(end)}, rain\n" for start, end in spans)

def starts():
    plan = json.loads(open("out/plan.txt").read().splitlines()[-1])
    return {entry["name"]: entry.get("start") for entry in plan["entries"]}

def logged(message): return open("log").read().count(f'"msg":"{message}"')

@contextlib.contextmanager
def night(folder):
    os.makedirs(f"{folder}/share/in")
    with open(f"{folder}/log", "w") as log:
        scheduler = subprocess.Popen(
            [os.environ["PROGRAM"], "share/in", "out", "--twilight", at(t + 7 * 3600)],
            cwd=folder, stdout=subprocess.DEVNULL, stderr=log)
    os.chdir(folder)
    try:
        wait_for("there's a plan", lambda: os.path.exists("out/plan.txt"))
        yield
        assert scheduler.poll() is None
    finally:
        scheduler.kill()
        scheduler.wait()
        os.chdir("..")

t = int(time.time()) + 3600

with night("weather"):
    submit("a", t, t + 7200)
    wait_for("a is planned", lambda: starts() == {"a": t})
    write("out/closed.txt", closures([(t, t + 600)]))
    wait_for("a has moved", lambda: starts() == {"a": t + 600})

    # Linux doesn't report an edit through a link that's outside the folder.
    os.link("out/closed.txt", "linked")
    time.sleep(1)
    write("linked", closures([(t, t + 3600)]))
    wait_for("a has moved again", lambda: starts() == {"a": t + 3600}, 15)

    os.remove("out/closed.txt")
    wait_for("both closures were lifted", lambda: logged("lifted") == 2)
    assert starts() == {"a": t + 3600}

    # Nor does it report that the folder above the submissions has gone.
    outage = "the submission folder can't be listed"
    time.sleep(1)
    before = os.stat("out/plan.txt")
    os.rename("share", "away")
    time.sleep(12)
    os.rename("away", "share")
    assert logged(outage) == 1 and os.stat("out/plan.txt").st_ino == before.st_ino
    submit("b", t, t)
    wait_for("b is planned", lambda: starts().get("b") == t)

    # A new plan folder gets the plan, though nothing else has changed.
    time.sleep(1)
    os.rename("out", "earlier")
    os.mkdir("out")
    wait_for("the plan is back", lambda: os.path.exists("out/plan.txt"), 15)
    assert open("out/plan.txt").read() == open("earlier/plan.txt").read()

# Nine blocks fill three gaps exactly. For hours between those, every other second is closed.
with night("flicker"):
    gaps = [(t, t + 1800), (t + 9000, t + 11400), (t + 18000, t + 21000)]
    seconds = [s for (_, start), (end, _) in zip(gaps, gaps[1:]) for s in range(start, end, 2)]
    spans = [(s, s + 1) for s in seconds] + [(start - 1, start) for start, _ in gaps]
    write("out/closed.txt", closures(spans + [(t + 21000, t + 90000)]))
    began = time.time()
    for minutes in [5, 6, 8, 10, 14, 15, 17, 20, 25]:
        submit(f"{minutes}m", t, t + 21000, minutes * 60)
        wait_for(f"{minutes}m is planned", lambda: starts().get(f"{minutes}m"))
    for name, start in starts().items():
        assert any(first <= start and start + int(name[:-1]) * 60 <= end for first, end in gaps)
    print(f"nine replans around {len(spans) + 1} closures in {time.time() - began:.1f} s")
END_OF_PYTHON
