#!/usr/bin/env python3
"""Closes the dome on the built program, with real files and time."""
import contextlib, os, time
from observatory import HOUR, MINUTE, Scheduler, block_text, closure, in_new_folder, read, write

t = int(time.time()) + HOUR

@contextlib.contextmanager
def night(name):
    with in_new_folder(name):
        with Scheduler(t + 7 * HOUR, within=30, submissions="share/in") as scheduler:
            yield scheduler
            assert scheduler.is_running()

with night("weather") as scheduler:
    write("share/in/a", block_text(t, t + 2 * HOUR))
    scheduler.wait_for("a is planned", lambda: scheduler.starts() == {"a": t})
    write("out/closed.txt", closure(t, t + 10 * MINUTE))
    scheduler.wait_for("a has moved", lambda: scheduler.starts() == {"a": t + 10 * MINUTE})

    # Linux doesn't report an edit through a link that's outside the folder.
    os.link("out/closed.txt", "linked")
    time.sleep(1)
    write("linked", closure(t, t + HOUR))
    scheduler.wait_for("it moved again", lambda: scheduler.starts() == {"a": t + HOUR}, within=15)

    os.remove("out/closed.txt")
    scheduler.wait_for("both closures were lifted", lambda: scheduler.times_logged("lifted") == 2)
    assert scheduler.starts() == {"a": t + HOUR}

    # Nor does it report that the folder above the submissions has gone.
    time.sleep(1)
    before = os.stat("out/plan.txt")
    os.rename("share", "away")
    time.sleep(12)
    os.rename("away", "share")
    assert scheduler.times_logged("the submission folder can't be listed") == 1
    assert os.stat("out/plan.txt").st_ino == before.st_ino
    write("share/in/b", block_text(t, t))
    scheduler.wait_for("b is planned", lambda: scheduler.starts().get("b") == t)

    # A new plan folder gets the plan, though nothing else has changed.
    time.sleep(1)
    os.rename("out", "earlier")
    os.mkdir("out")
    scheduler.wait_for("the plan is back", lambda: os.path.exists("out/plan.txt"), within=15)
    assert scheduler.plan_text() == read("earlier/plan.txt")

# Nine blocks fill three gaps exactly. For hours between those, every other second is closed.
with night("flicker") as scheduler:
    gaps = [(t, t + 1800), (t + 9000, t + 11400), (t + 18000, t + 21000)]
    seconds = [s for (_, start), (end, _) in zip(gaps, gaps[1:]) for s in range(start, end, 2)]
    spans = [(s, s + 1) for s in seconds] + [(start - 1, start) for start, _ in gaps]
    spans.append((t + 21000, t + 90000))
    write("out/closed.txt", "".join(closure(*span) for span in spans))
    began = time.time()
    for minutes in [5, 6, 8, 10, 14, 15, 17, 20, 25]:
        write(f"share/in/{minutes}m", block_text(t, t + 21000, length=minutes * MINUTE))
        scheduler.wait_for(f"{minutes}m is planned", lambda: scheduler.starts().get(f"{minutes}m"))
    for name, start in scheduler.starts().items():
        assert any(first <= start and start + int(name[:-1]) * MINUTE <= end for first, end in gaps)
    print(f"nine replans around {len(spans)} closures in {time.time() - began:.1f} s")
