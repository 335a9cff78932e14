#!/usr/bin/env python3
"""Checks that the built program keeps its plan up to date whatever becomes of its log, and that a
paused log catches up."""
import contextlib, json, multiprocessing, os, pty, select, socket, subprocess, time
from observatory import HOUR, MINUTE, Scheduler, block_text, in_new_folder, read, write

@contextlib.contextmanager
def night(title, twilight, output, log=None):
    with in_new_folder(title):
        with Scheduler(twilight, "--notice", "0s", within=20, plan_folder="in/out",
                       stdout=output, stderr=log) as scheduler:
            yield scheduler

def submit(name, length=20 * MINUTE, after=HOUR):
    write(f"in/{name}", block_text(time.time() + after, time.time() + 3 * HOUR, length))

def planned(scheduler): return [entry["name"] for entry in scheduler.entries() if "start" in entry]

def read_until(scheduler, reader, ending):
    text = bytearray()
    def has_ended():
        nonlocal text
        while select.select([reader], [], [], 0.1)[0]: text += os.read(reader, 1000)
        return ending(text)
    scheduler.wait_for("all has been written", has_ended)
    return text.decode().splitlines()

def filled(reader, writer):
    os.set_blocking(writer, False)
    with contextlib.suppress(BlockingIOError):
        while True: os.write(writer, b"\n" * 4096)
    os.set_blocking(writer, True)
    return reader, writer

def full_pipe(): return filled(*os.pipe())

def ctrl_s_with_nothing_redirected():
    keys, terminal = pty.openpty()
    with night("terminal", time.time() + 8 * HOUR, terminal, terminal) as scheduler:
        os.write(keys, b"\x13")
        for count, name in enumerate("abc", 1):
            submit(name)
            scheduler.wait_for(f"{name} is planned", lambda: len(planned(scheduler)) == count, 2)
            time.sleep(1.5)
        os.remove("in/a")
        scheduler.wait_for("a is withdrawn", lambda: planned(scheduler) == ["b", "c"], 2)
        os.write(keys, b"\x11")
        lines = read_until(scheduler, keys, lambda text: text.count(b"its file is gone") == 2
                           and text.endswith(b"\n"))

    expected = [["scheduled", "a"], ["scheduled", "b"], ["scheduled", "c"], ["withdrawn", "a"]]
    records = [json.loads(line) for line in lines if "{" in line or "}" in line]
    assert [record["msg"] for record in records[::2]] == ["replanned"] * 4, lines
    assert [[record["msg"], record["file"]] for record in records[1::2]] == expected, lines
    shown = [line.split()[:2] for line in lines if line.startswith(("scheduled", "withdrawn"))]
    assert shown == expected, lines

def a_full_pipe_that_is_never_read():
    twilight = int(time.time()) + 20
    with night("pipe", twilight, subprocess.DEVNULL, full_pipe()[1]) as scheduler:
        submit("a", length=5, after=0)
        scheduler.wait_for("a is planned", lambda: planned(scheduler) == ["a"])
        assert scheduler.process.wait(twilight + 10 - time.time()) == 0
        assert time.time() >= twilight + 5, "the log didn't get its five seconds"

def paused_terminal():
    keys, terminal = pty.openpty()
    os.write(keys, b"\x13")
    return keys, terminal

def full_socket(): return filled(*(end.detach() for end in socket.socketpair()))

def closed_pipe():
    reader, writer = os.pipe()
    os.close(reader)
    return None, writer

def full_disk(): return None, os.open("/dev/full", os.O_WRONLY)

# Standard output is the same stream as the log, another in the same state, or a file.
def the_night_goes_on(stream, output):
    title, twilight = f"{stream.__name__}-{output}", int(time.time()) + 15
    log = stream()[1]
    shown = {"same": log, "alike": stream()[1], "file": open(f"{title}.shown", "w")}[output]
    with night(title, twilight, shown, log) as scheduler:
        for name in "ab":
            submit(name, length=1, after=0)
            scheduler.wait_for(f"{name} is planned", lambda: name in planned(scheduler))
        if output == "file":
            scheduler.wait_for("b is shown", lambda: "scheduled  b" in read(f"../{title}.shown"))
        assert scheduler.process.wait(twilight + 10 - time.time()) == 0, title

# Standard output is cut off partway, which the runtime would like to say in the log. It enlarges a
# pipe, so this takes over a megabyte.
def both_are_stuck():
    twilight = int(time.time()) + 10
    with night("stuck", twilight, os.pipe()[1], full_pipe()[1]) as scheduler:
        for n in range(5000): write(f"in/{n:0200}", "")
        code = scheduler.process.wait(twilight + 10 - time.time())
        assert code == 101, code

def a_failure_still_ends_it(stream):
    title = f"{stream.__name__}-failure"
    with night(title, time.time() + 8 * HOUR, subprocess.DEVNULL, stream()[1]) as scheduler:
        os.rename("in", "gone")
        assert scheduler.process.wait(10) == 1, title

# There's far more than the stream can hold, so writes are cut in two.
def lines_stay_whole(stream):
    title, (reader, writer) = f"{stream.__name__}-whole", stream()
    names = [f"{n:0200}" for n in range(4000)]
    with night(title, time.time() + 8 * HOUR, writer, writer) as scheduler:
        for batch in names[:3000], names[3000:]:
            for name in batch: write(f"in/{name}", "")
            scheduler.wait_for("they're listed", lambda: batch[-1] in scheduler.plan_text())
        if os.isatty(writer): os.write(reader, b"\x11")
        lines = read_until(scheduler, reader, lambda text: text.count(names[-1].encode()) == 2
                           and text.endswith(b"\n"))

    records = [json.loads(line) for line in lines if "{" in line or "}" in line]
    assert [record["file"] for record in records if "file" in record] == names, title
    assert [line.split()[1] for line in lines if line.startswith("ignored")] == names, title

def the_log_goes_on_without_the_output(stream):
    title = f"{stream.__name__}-logged"
    with night(title, time.time() + 8 * HOUR, stream()[1]) as scheduler:
        submit("a")
        scheduler.wait_for("a is logged", lambda: '"file":"a"' in read("log"))

paused = [paused_terminal, full_pipe, full_socket]
cases = [[a_full_pipe_that_is_never_read], [both_are_stuck]]
for stream in paused: cases.append([lines_stay_whole, stream])
for stream in paused + [closed_pipe, full_disk]:
    cases += [[the_night_goes_on, stream, output] for output in ["same", "alike", "file"]]
    cases += [[a_failure_still_ends_it, stream], [the_log_goes_on_without_the_output, stream]]

with multiprocessing.get_context("fork").Pool(len(cases)) as pool:
    results = [pool.apply_async(case, arguments) for case, *arguments in cases]
    for result in results: result.wait()
    for result in results: result.get()

# This has the tightest limits, so it runs alone.
ctrl_s_with_nothing_redirected()
