#!/usr/bin/env python3
"""Gives the built program subfolders, with real links, permissions and time."""
import contextlib, ctypes, os, select, shutil, time
from observatory import HOUR, MINUTE, Scheduler, block_text, in_new_folder, write

t = int(time.time()) + HOUR
m31 = block_text(t, t + 2 * HOUR)

def starts_in_minutes(scheduler):
    return {name: (start - t) // MINUTE for name, start in scheduler.starts().items()}

def not_taken(scheduler): return sorted(file["name"] for file in scheduler.plan()["rejected"])

def blocks_by_id(scheduler):
    return {entry["id"]: (entry["name"], entry.get("start")) for entry in scheduler.entries()}

# Root may read any folder, unless it gives up CAP_DAC_OVERRIDE and CAP_DAC_READ_SEARCH.
def obey_permissions():
    if os.geteuid() == 0:
        for capability in [1, 2]:
            ctypes.CDLL(None).prctl(24, capability, 0, 0, 0)  # PR_CAPBSET_DROP

@contextlib.contextmanager
def night():
    with Scheduler(t + 7 * HOUR, "--subfolders", within=15, plan_folder="in/tonight",
                   preexec_fn=obey_permissions) as scheduler:
        yield scheduler
        assert scheduler.is_running()
        assert not scheduler.times_logged("the subfolders can't all be watched")

with in_new_folder("changes"):
    write("in/ann/old/a.txt", m31)
    write("elsewhere/b.txt", m31)
    os.symlink("../elsewhere", "in/link")
    with night() as scheduler:
        assert scheduler.starts() == {} and not_taken(scheduler) == ["link"]
        time.sleep(1)
        before = os.stat("in/tonight/plan.txt")
        time.sleep(6)
        assert os.stat("in/tonight/plan.txt") == before
        os.remove("in/link")

        write("in/cy/a.txt", m31)
        scheduler.wait_for("it's planned", lambda: scheduler.starts() == {"cy/a.txt": t}, within=4)
        os.link("in/cy/a.txt", "linked")
        time.sleep(1)
        write("linked", block_text(t, t + 2 * HOUR, priority=6))
        scheduler.wait_for("it's edited", lambda: scheduler.entries()[0]["block"]["priority"] == 6)
        shutil.rmtree("in/cy")
        scheduler.wait_for("it's withdrawn", lambda: scheduler.starts() == {}
                           and scheduler.times_logged("withdrawn") == 1)

        write("in/a.txt", m31)
        write("in/ann/b.txt", m31)
        scheduler.wait_for("both are planned",
                           lambda: starts_in_minutes(scheduler) == {"a.txt": 0, "ann/b.txt": 20})
        os.rename("in/a.txt", "in/ann/a.txt")
        scheduler.wait_for("one is renamed", lambda: scheduler.times_logged("renamed") == 1)
        os.rename("in/ann", "in/anna")
        scheduler.wait_for("both are renamed", lambda: scheduler.times_logged("renamed") == 3)
        planned = {"anna/a.txt": 0, "anna/b.txt": 20}
        assert starts_in_minutes(scheduler) == planned

        for name, mode in [("bob/b.txt", 0), ("bob/c.txt", 0o300), ("bob/d.txt", 0o600)]:
            os.chmod("in/anna", mode)
            scheduler.wait_for("anna can't be listed", lambda: not_taken(scheduler) == ["anna/"])
            write(f"in/{name}", m31)
            planned[name] = 20 * len(planned)
            scheduler.wait_for(f"{name} is planned",
                               lambda: starts_in_minutes(scheduler) == planned)
            os.chmod("in/anna", 0o700)
            scheduler.wait_for("anna can be listed", lambda: not_taken(scheduler) == [])
        assert starts_in_minutes(scheduler) == planned and scheduler.times_logged("withdrawn") == 1

# Neither a copy with a name that's ruled out nor any file in it is opened.
with in_new_folder("copies"):
    write("in/ann/a.txt", m31)
    with night() as scheduler:
        libc = ctypes.CDLL(None)
        opens = libc.inotify_init()
        for name in ["ann.bak", "ann.PART", "ann~", "tmpk3x9a_b2"]:
            shutil.copytree("in/ann", name)
            assert libc.inotify_add_watch(opens, name.encode(), 0x20) > 0  # IN_OPEN
            os.rename(name, f"in/{name}")
        scheduler.wait_for("one copy is listed", lambda: not_taken(scheduler) == ["tmpk3x9a_b2/"])
        assert scheduler.starts() == {"ann/a.txt": t} and not select.select([opens], [], [], 0)[0]

# Every file is alike, and all of the subfolders are renamed at once.
with in_new_folder("renames"):
    folders, files = int(os.environ.get("FOLDERS", 100)), int(os.environ.get("FILES", 10))
    for folder in range(folders):
        for file in range(files):
            write(f"in/a{folder}/{folder}-{file}", block_text(t, t + 2 * HOUR, length=1))
    with night() as scheduler:
        before = blocks_by_id(scheduler)
        expected = {id: (f"b{name[1:]}", start) for id, (name, start) in before.items()}
        assert len(expected) == folders * files
        for folder in range(folders): os.rename(f"in/a{folder}", f"in/b{folder}")
        took = scheduler.wait_for("all are renamed", lambda: blocks_by_id(scheduler) == expected,
                                  within=60)
        print(f"{folders} subfolders of {files} blocks renamed in {took:.1f} s")
