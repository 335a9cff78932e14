#!/bin/sh
# Gives the built program, $PROGRAM, subfolders, with real links, permissions and time. It runs in an
# empty folder.
set -eu

python3 - <<'END_OF_PYTHON'
import contextlib, ctypes, json, os, select, shutil, subprocess, time

def at(moment): return time.strftime("%F %T", time.gmtime(moment))

def wait_for(what, test, seconds=15):
    give_up = time.time() + seconds
    while not test():
        assert time.time() < give_up, f"still not true: {what}\n{open('log').read()[-2000:]}"
        time.sleep(0.05)

def write(path, priority=5, length="20m"):
    os.makedirs(os.path.dirname(path) or ".", exist_ok=True)
    with open(path, "w") as file:
        file.write(f"target: M31\nlength: {length}\nearliest: {at(t)}\nlatest: {at(t + 7200)}\n"
                   f"priority: {priority}\n")

def plan(): return json.loads(open("in/tonight/plan.txt").read().splitlines()[-1])

def minutes(): return {entry["name"]: (entry["start"] - t) // 60 for entry in plan()["entries"]}

def not_taken(): return sorted(file["name"] for file in plan()["rejected"])

def logged(message): return open("log").read().count(f'"msg":"{message}"')

# Root may read any folder, unless it gives up CAP_DAC_OVERRIDE and CAP_DAC_READ_SEARCH.
def obey_permissions():
    if os.geteuid() == 0:
        for capability in [1, 2]: ctypes.CDLL(None).prctl(24, capability, 0, 0, 0)  # PR_CAPBSET_DROP

@contextlib.contextmanager
def night():
    with open("log", "w") as log:
        scheduler = subprocess.Popen(
            [os.environ["PROGRAM"], "--subfolders", "in", "in/tonight", "--twilight", at(t + 7 * 3600)],
            stdout=subprocess.DEVNULL, stderr=log, preexec_fn=obey_permissions)
    try:
        wait_for("there's a plan", lambda: os.path.exists("in/tonight/plan.txt"))
        yield
        assert scheduler.poll() is None and not logged("the subfolders can't all be watched")
    finally:
        scheduler.kill()
        scheduler.wait()
    shutil.rmtree("in")

t = int(time.time()) + 3600

write("in/ann/old/a.txt")
write("elsewhere/b.txt")
os.symlink("../elsewhere", "in/link")
with night():
    assert minutes() == {} and not_taken() == ["link"]
    time.sleep(1)
    before = os.stat("in/tonight/plan.txt")
    time.sleep(6)
    assert os.stat("in/tonight/plan.txt") == before
    os.remove("in/link")

    write("in/cy/a.txt")
    wait_for("cy/a.txt is planned", lambda: minutes() == {"cy/a.txt": 0}, 4)
    os.link("in/cy/a.txt", "linked")
    time.sleep(1)
    write("linked", priority=6)
    wait_for("it's edited", lambda: plan()["entries"][0]["block"]["priority"] == 6)
    shutil.rmtree("in/cy")
    wait_for("it's withdrawn", lambda: minutes() == {} and logged("withdrawn") == 1)

    write("in/a.txt")
    write("in/ann/b.txt")
    wait_for("both are planned", lambda: minutes() == {"a.txt": 0, "ann/b.txt": 20})
    os.rename("in/a.txt", "in/ann/a.txt")
    wait_for("one is renamed", lambda: logged("renamed") == 1)
    os.rename("in/ann", "in/anna")
    wait_for("both are renamed", lambda: logged("renamed") == 3)
    planned = {"anna/a.txt": 0, "anna/b.txt": 20}
    assert minutes() == planned

    for name, mode in [("bob/b.txt", 0), ("bob/c.txt", 0o300), ("bob/d.txt", 0o600)]:
        os.chmod("in/anna", mode)
        wait_for("anna can't be listed", lambda: not_taken() == ["anna/"])
        write(f"in/{name}")
        planned[name] = 20 * len(planned)
        wait_for(f"{name} is planned", lambda: minutes() == planned)
        os.chmod("in/anna", 0o700)
        wait_for("anna can be listed", lambda: not_taken() == [])
    assert minutes() == planned and logged("withdrawn") == 1

# Neither a copy with a name that's ruled out nor any file in it is opened.
write("in/ann/a.txt")
with night():
    libc = ctypes.CDLL(None)
    opens = libc.inotify_init()
    for name in ["ann.bak", "ann.PART", "ann~", "tmpk3x9a_b2"]:
        shutil.copytree("in/ann", name)
        assert libc.inotify_add_watch(opens, name.encode(), 0x20) > 0  # IN_OPEN
        os.rename(name, f"in/{name}")
    wait_for("one copy is listed", lambda: not_taken() == ["tmpk3x9a_b2/"])
    assert minutes() == {"ann/a.txt": 0} and not select.select([opens], [], [], 0)[0]

# Every file is alike, and all of the subfolders are renamed at once.
folders, files = int(os.environ.get("FOLDERS", 100)), int(os.environ.get("FILES", 10))
for folder in range(folders):
    for file in range(files): write(f"in/a{folder}/{folder}-{file}", length="1s")
with night():
    def blocks(): return {entry["id"]: (entry["name"], entry.get("start")) for entry in plan()["entries"]}
    expected = {id: (f"b{name[1:]}", start) for id, (name, start) in blocks().items()}
    assert len(expected) == folders * files
    began = time.time()
    for folder in range(folders): os.rename(f"in/a{folder}", f"in/b{folder}")
    wait_for("all are renamed", lambda: blocks() == expected, 60)
    print(f"{folders} subfolders of {files} blocks renamed in {time.time() - began:.1f} s")
END_OF_PYTHON
