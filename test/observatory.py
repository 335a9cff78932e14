"""What the scripts share. Each one runs the built program, $PROGRAM, in an empty folder.

A moment is in seconds since 1970, and a length of time is in seconds.
"""
import contextlib, json, os, subprocess, time

MINUTE, HOUR = 60, 3600

def written(moment): return time.strftime("%F %T", time.gmtime(moment))

def read(path):
    with open(path) as file: return file.read()

def write(path, text):
    os.makedirs(os.path.dirname(path) or ".", exist_ok=True)
    with open(path, "w") as file: file.write(text)

def block_text(earliest, latest, length=20 * MINUTE, priority=5, target="M31"):
    return (f"target: {target}\nlength: {length}s\nearliest: {written(earliest)}\n"
            f"latest: {written(latest)}\npriority: {priority}\n")

def closure(start, until=None):
    """A line of closed.txt."""
    return f"{written(start)}, {written(until) if until else 'further notice'}, rain\n"

@contextlib.contextmanager
def in_new_folder(name):
    """Gives one night a working folder of its own."""
    os.mkdir(name)
    os.chdir(name)
    try:
        yield
    finally:
        os.chdir("..")

class Scheduler:
    """Runs the program for the length of a `with` block.

    The block begins once there's a plan. `within` limits that wait, and each later one that has no
    limit of its own. Standard error goes to the file named log, unless it's given.
    """

    def __init__(self, twilight, *options, within, submissions="in", plan_folder="out",
                 stdout=subprocess.DEVNULL, stderr=None, preexec_fn=None):
        self.within, self.plan_path = within, f"{plan_folder}/plan.txt"
        os.makedirs(submissions, exist_ok=True)
        with open("log", "w") as log:
            self.process = subprocess.Popen(
                [os.environ["PROGRAM"], *options, submissions, plan_folder,
                 "--twilight", written(twilight)],
                stdout=stdout, stderr=log if stderr is None else stderr, preexec_fn=preexec_fn)

    def __enter__(self):
        try:
            self.wait_for("there's a plan", lambda: os.path.exists(self.plan_path))
        except BaseException:
            self.__exit__()
            raise
        return self

    def __exit__(self, *_):
        self.process.kill()
        self.process.wait()

    def wait_for(self, what, test, within=None):
        """Returns how long the test took to pass."""
        began = time.time()
        while not test():
            assert time.time() < began + (within or self.within), (
                f"still not true in {os.getcwd()}: {what}\n{read('log')[-2000:]}")
            time.sleep(0.05)
        return time.time() - began

    def is_running(self): return self.process.poll() is None

    def plan_text(self): return read(self.plan_path)

    def plan(self): return json.loads(self.plan_text().splitlines()[-1])

    def entries(self): return self.plan()["entries"]

    def starts(self):
        """Each block's start by its name, or None if it's unscheduled, in order of arrival."""
        return {entry["name"]: entry.get("start") for entry in self.entries()}

    def times_logged(self, message): return read("log").count(f'"msg":"{message}"')
