#!/bin/sh
# Checks that the built program, $PROGRAM, keeps its plan up to date whatever becomes of its log,
# and that a paused log catches up. It runs in an empty folder.
set -eu

python3 - <<'END'
import contextlib, json, multiprocessing, os, pty, select, socket, subprocess, time

def at(moment): return time.strftime("%F %T", time.gmtime(moment))

def wait_for(what, test, seconds=20):
    give_up = time.time() + seconds
    while not test():
        assert time.time() < give_up, f"still not true: {what}"
        time.sleep(0.05)

@contextlib.contextmanager
def night(folder, twilight, output, log):
    os.makedirs(folder)
    scheduler = subprocess.Popen(
        [os.environ["PROGRAM"], folder, f"{folder}/out", "--twilight", at(twilight),
         "--notice", "0s"], stdout=output, stderr=log)
    try:
        wait_for("there's a plan", lambda: os.path.exists(f"{folder}/out/plan.txt"))
        yield scheduler
    finally:
        scheduler.kill()
        scheduler.wait()

def submit(folder, name, length="20m", after=3600):
    with open(f"{folder}/{name}", "w") as file:
        file.write(f"target: M31\nlength: {length}\nearliest: {at(time.time() + after)}\n"
                   f"latest: {at(time.time() + 10800)}\npriority: 5\n")

def planned(folder):
    plan = json.loads(open(f"{folder}/out/plan.txt").read().splitlines()[-1])
    return [entry["name"] for entry in plan["entries"] if "start" in entry]

def read_until(reader, ending):
    text = bytearray()
    def has_ended():
        nonlocal text
        while select.select([reader], [], [], 0.1)[0]: text += os.read(reader, 1000)
        return ending(text)
    wait_for("all has been written", has_ended)
    return text.decode().splitlines()

def filled(reader, writer):
    os.set_blocking(writer, False)
    with contextlib.suppress(BlockingIOError):
        while True: os.write(writer, b"\n" * 4096)
    os.set_blocking(writer, True)
    return reader, writer

def full_pipe(): return filled(*os.pipe())

def ctrl_s_with_nothing_redirected():
    keys, terminal = pty.openpty()
    with night("terminal", time.time() + 8 * 3600, terminal, terminal):
        os.write(keys, b"\x13")
        for count, name in enumerate("abc", 1):
            submit("terminal", name)
            wait_for(f"{name} is planned", lambda: len(planned("terminal")) == count, 2)
            time.sleep(1.5)
        os.remove("terminal/a")
        wait_for("a is withdrawn", lambda: planned("terminal") == ["b", "c"], 2)
        os.write(keys, b"\x11")
        lines = read_until(keys, lambda text: text.count(b"its file is gone") == 2
                           and text.endswith(b"\n"))

    expected = [["scheduled", "a"], ["scheduled", "b"], ["scheduled", "c"], ["withdrawn", "a"]]
    records = [json.loads(line) for line in lines if "{" in line or "}" in line]
    assert [record["msg"] for record in records[::2]] == ["replanned"] * 4, lines
    assert [[record["msg"], record["file"]] for record in records[1::2]] == expected, lines
    shown = [line.split()[:2] for line in lines if line.startswith(("scheduled", "withdrawn"))]
    assert shown == expected, lines

def a_full_pipe_that_is_never_read():
    twilight = int(time.time()) + 20
    with night("pipe", twilight, subprocess.DEVNULL, full_pipe()[1]) as scheduler:
        submit("pipe", "a", "5s", after=0)
        wait_for("a is planned", lambda: planned("pipe") == ["a"])
        assert scheduler.wait(twilight + 10 - time.time()) == 0
        assert time.time() >= twilight + 5, "the log didn't get its five seconds"

def paused_terminal():
    keys, terminal = pty.openpty()
    os.write(keys, b"\x13")
    return keys, terminal

def full_socket(): return filled(*(end.detach() for end in socket.socketpair()))

def closed_pipe():
    reader, writer = os.pipe()
    os.close(reader)
    return None, writer

def full_disk(): return None, os.open("/dev/full", os.O_WRONLY)

# Standard output is the same stream as the log, another in the same state, or a file.
def the_night_goes_on(stream, output):
    folder, twilight = f"{stream.__name__}-{output}", int(time.time()) + 15
    log = stream()[1]
    shown = {"same": log, "alike": stream()[1], "file": open(f"{folder}.shown", "w")}[output]
    with night(folder, twilight, shown, log) as scheduler:
        for name in "ab":
            submit(folder, name, "1s", after=0)
            wait_for(f"{name} is planned ({folder})", lambda: name in planned(folder))
        if output == "file":
            wait_for("b is shown", lambda: "scheduled  b" in open(f"{folder}.shown").read())
        assert scheduler.wait(twilight + 10 - time.time()) == 0, folder

# Standard output is cut off partway, which the runtime would like to say in the log. It enlarges a
# pipe, so this takes over a megabyte.
def both_are_stuck():
    twilight = int(time.time()) + 10
    with night("stuck", twilight, os.pipe()[1], full_pipe()[1]) as scheduler:
        for n in range(5000): open(f"stuck/{n:0200}", "w").close()
        code = scheduler.wait(twilight + 10 - time.time())
        assert code == 101, code

def a_failure_still_ends_it(stream):
    folder = f"{stream.__name__}-failure"
    with night(folder, time.time() + 8 * 3600, subprocess.DEVNULL, stream()[1]) as scheduler:
        os.rename(folder, f"{folder}.gone")
        assert scheduler.wait(10) == 1, folder

# There's far more than the stream can hold, so writes are cut in two.
def lines_stay_whole(stream):
    folder, (reader, writer) = f"{stream.__name__}-whole", stream()
    names = [f"{n:0200}" for n in range(4000)]
    with night(folder, time.time() + 8 * 3600, writer, writer):
        for batch in names[:3000], names[3000:]:
            for name in batch: open(f"{folder}/{name}", "w").close()
            wait_for("they're listed", lambda: batch[-1] in open(f"{folder}/out/plan.txt").read())
        if os.isatty(writer): os.write(reader, b"\x11")
        lines = read_until(reader, lambda text: text.count(names[-1].encode()) == 2
                           and text.endswith(b"\n"))

    records = [json.loads(line) for line in lines if "{" in line or "}" in line]
    assert [record["file"] for record in records if "file" in record] == names, folder
    assert [line.split()[1] for line in lines if line.startswith("ignored")] == names, folder

def the_log_goes_on_without_the_output(stream):
    folder = f"{stream.__name__}-logged"
    with night(folder, time.time() + 8 * 3600, stream()[1], open(f"{folder}.log", "w")):
        submit(folder, "a")
        wait_for("a is logged", lambda: '"file":"a"' in open(f"{folder}.log").read())

paused = [paused_terminal, full_pipe, full_socket]
cases = [[a_full_pipe_that_is_never_read], [both_are_stuck]]
for stream in paused: cases.append([lines_stay_whole, stream])
for stream in paused + [closed_pipe, full_disk]:
    cases += [[the_night_goes_on, stream, output] for output in ["same", "alike", "file"]]
    cases += [[a_failure_still_ends_it, stream], [the_log_goes_on_without_the_output, stream]]

with multiprocessing.get_context("fork").Pool(len(cases)) as pool:
    results = [pool.apply_async(case, arguments) for case, *arguments in cases]
    for result in results: result.wait()
    for result in results: result.get()

# This has the tightest limits, so it runs alone.
ctrl_s_with_nothing_redirected()
END
