#!/bin/sh
# Gives the built program, $PROGRAM, far more blocks than a night can hold, and checks its plans.
set -eu

count=${COUNT:-1000}
longest=${LONGEST:-1800}
began=$(date +%s)

# blocks PREFIX COUNT SEED writes files with random lengths, windows and priorities.
blocks() {
  python3 - "$@" "$began" "$longest" <<'END'
import random, sys, time
prefix, (count, seed, began, longest) = sys.argv[1], map(int, sys.argv[2:])
random.seed(seed)
at = lambda second: time.strftime("%F %T", time.gmtime(began + second))
for n in range(count):
    earliest = random.randint(3600, 46000)
    latest = earliest + random.choice([0, 600, 3600, 14400, 43200])
    with open(f"in/{prefix}{n}", "w") as file:
        file.write(f"target: star {n}\nlength: {random.randint(60, longest)}s\n"
                   f"earliest: {at(earliest)}\nlatest: {at(latest)}\n"
                   f"priority: {random.randint(1, 10)}\n")
END
}

# check COUNT waits up to a minute for a plan with that many blocks, and checks its rules.
check() {
  python3 - "$1" <<'END'
import json, sys, time
began = time.time()
while True:
    try:
        plan = json.loads(open("out/plan.txt").read().splitlines()[-1])
        if len(plan["entries"]) == int(sys.argv[1]): break
    except FileNotFoundError:
        pass
    assert time.time() < began + 60, "no plan came"
    time.sleep(0.1)
free = 0
slots = sorted((entry for entry in plan["entries"] if "start" in entry), key=lambda e: e["start"])
for entry in slots:
    start, block = entry["start"], entry["block"]
    assert max(free, block["earliest"]) <= start <= block["latest"]
    free = start + block["length"]
assert free < plan["twilight"]
busy = sum(entry["block"]["length"] for entry in slots) / 43200
print(f"{len(slots)} scheduled, {busy:.0%} of the night, in {time.time() - began:.1f} s")
assert busy > 0.9
END
}

mkdir in
blocks a "$count" 1
"$PROGRAM" in out --twilight "$(date -u -d "@$((began + 46800))" '+%F %T')" > shown 2> log &
scheduler=$!
trap 'kill $scheduler' EXIT
check "$count"

blocks b 10 2
check $((count + 10))
