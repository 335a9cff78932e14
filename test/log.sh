#!/bin/sh
# Checks that the built program, $PROGRAM, keeps its plan up to date while its log is paused, and
# that the log then catches up. It runs in an empty folder.
set -eu

python3 - <<'END'
import contextlib, json, os, pty, select, subprocess, time
from concurrent.futures import ThreadPoolExecutor

def at(moment): return time.strftime("%F %T", time.gmtime(moment))

def wait_for(what, test, seconds=20):
    give_up = time.time() + seconds
    while not test():
        assert time.time() < give_up, f"still not true: {what}"
        time.sleep(0.05)

@contextlib.contextmanager
def night(folder, twilight, output, log):
    os.makedirs(folder)
    scheduler = subprocess.Popen(
        [os.environ["PROGRAM"], folder, f"{folder}/out", "--twilight", at(twilight),
         "--notice", "0s"], stdout=output, stderr=log)
    try:
        wait_for("there's a plan", lambda: os.path.exists(f"{folder}/out/plan.txt"))
        yield scheduler
    finally:
        scheduler.kill()
        scheduler.wait()

def submit(folder, name, length="20m", after=3600):
    with open(f"{folder}/{name}", "w") as file:
        file.write(f"target: M31\nlength: {length}\nearliest: {at(time.time() + after)}\n"
                   f"latest: {at(time.time() + 10800)}\npriority: 5\n")

def planned(folder):
    plan = json.loads(open(f"{folder}/out/plan.txt").read().splitlines()[-1])
    return [entry["name"] for entry in plan["entries"] if "start" in entry]

def read_until(reader, ending):
    text = b""
    def has_ended():
        nonlocal text
        while select.select([reader], [], [], 0)[0]: text += os.read(reader, 100)
        return ending(text)
    wait_for("all has been written", has_ended)
    return text.decode().splitlines()

def full_pipe():
    reader, writer = os.pipe()
    os.set_blocking(writer, False)
    with contextlib.suppress(BlockingIOError):
        while True: os.write(writer, b"\n" * 4096)
    os.set_blocking(writer, True)
    return reader, writer

def ctrl_s_with_nothing_redirected():
    keys, terminal = pty.openpty()
    with night("terminal", time.time() + 8 * 3600, terminal, terminal):
        os.write(keys, b"\x13")
        for count, name in enumerate("abc", 1):
            submit("terminal", name)
            wait_for(f"{name} is planned", lambda: len(planned("terminal")) == count, 2)
            time.sleep(1.5)
        os.remove("terminal/a")
        wait_for("a is withdrawn", lambda: planned("terminal") == ["b", "c"], 2)
        os.write(keys, b"\x11")
        lines = read_until(keys, lambda text: text.count(b"its file is gone") == 2
                           and text.endswith(b"\n"))

    expected = [["scheduled", "a"], ["scheduled", "b"], ["scheduled", "c"], ["withdrawn", "a"]]
    records = [json.loads(line) for line in lines if "{" in line or "}" in line]
    assert [record["msg"] for record in records[::2]] == ["replanned"] * 4, lines
    assert [[record["msg"], record["file"]] for record in records[1::2]] == expected, lines
    shown = [line.split()[:2] for line in lines if line.startswith(("scheduled", "withdrawn"))]
    assert shown == expected, lines

def a_full_pipe_that_is_never_read():
    twilight = int(time.time()) + 20
    with night("pipe", twilight, subprocess.DEVNULL, full_pipe()[1]) as scheduler:
        submit("pipe", "a", "5s", after=0)
        wait_for("a is planned", lambda: planned("pipe") == ["a"])
        assert scheduler.wait(twilight + 10 - time.time()) == 0
        assert time.time() >= twilight + 5, "the log didn't get its five seconds"

with ThreadPoolExecutor(32) as pool:
    cases = [pool.submit(ctrl_s_with_nothing_redirected), pool.submit(a_full_pipe_that_is_never_read)]
    for case in cases: case.result()
END
