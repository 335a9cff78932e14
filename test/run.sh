#!/bin/sh
# Plays a short night with the built program, $PROGRAM, on real files, signals and time. It runs in
# an empty folder.
set -eu

# wait_for TEST...: waits up to thirty seconds for the test to pass.
wait_for() {
  for _ in $(seq 300); do
    if "$@"; then return; fi
    sleep 0.1
  done
  echo "still not true: $*"
  cat out/plan.txt log
  exit 1
}

began=$(date +%s)
at() { date -u -d "@$((began + $1))" '+%F %T'; }
clock() { date -u -d "@$((began + $1))" +%T; }
in_plan() { grep -qsE "$1" out/plan.txt; }

# block TARGET EARLIEST LATEST PRIORITY, for ten minutes, with times in seconds from now.
block() {
  printf 'target: %s\nlength: 10m\nearliest: %s\nlatest: %s\npriority: %s\n' \
    "$1" "$(at "$2")" "$(at "$3")" "$4"
}

start() {
  "$PROGRAM" in out --twilight "$(at 7200)" --notice 0s > shown 2>> log &
  scheduler=$!
}

mkdir in
start
trap 'kill $scheduler 2> /dev/null || true' EXIT
wait_for in_plan 'Scheduled: none'

# A download counts only once it has its final name.
block Ghost 3000 3000 1 > in/ghost.part
block Ghost 3000 3000 1 > in/.ghost
block M31 1800 3600 1 > in/m31.part
mv in/m31.part in/m31
wait_for in_plan "^$(clock 1800) .* m31 "

# A writer that has stopped halfway, with its file still open.
exec 3> in/sn
block SN 1800 1800 15 | head -c -2 >&3
wait_for in_plan '^sn .*half-written'
echo 5 >&3
exec 3>&-
wait_for in_plan "^$(clock 2400) .* m31 .*moved to make room for sn"
wait_for grep -q "^moved .*m31 .*$(clock 1800) -> $(clock 2400)" shown
grep -q '"msg":"moved".*"file":"m31".*"reason":"to make room for sn"' log

# A rename and then an edit through a temporary file leave the block where it is.
mv in/m31 in/andromeda
wait_for in_plan "^$(clock 2400) .* andromeda "
sed -i 's/M31/NGC224/' in/andromeda
wait_for in_plan "^$(clock 2400) .* andromeda +NGC224"

# Linux doesn't report an edit through a link that's outside the folder.
block Linked 4000 4000 1 > linked
ln linked in/linked
wait_for in_plan "^$(clock 4000) .* linked "
edited=$(date +%s)
block Linked 4600 4600 1 > linked
wait_for in_plan "^$(clock 4600) .* linked "
test $(($(date +%s) - edited)) -le 15

# A pipe doesn't hang it, and a name needn't be UTF-8.
mkfifo in/pipe
block Odd 5400 5400 1 > "in/$(printf 'odd\377')"
wait_for in_plan '^pipe '
wait_for in_plan "^$(clock 5400) .* Odd"

# A block that has started outlives its file and the scheduler.
block Now 0 600 1 > in/now
wait_for in_plan ' now .*running'
started=$(grep -E ' now .*running' out/plan.txt | cut -c 1-18)
kill -KILL $scheduler
wait $scheduler || true
rm in/now
block Urgent 0 500 99 > in/urgent
start
wait_for in_plan "^$started .* now .*running, withdrawn"
in_plan '^urgent .*no room'
if grep -q -i ghost out/plan.txt log; then echo "a temporary file was read"; exit 1; fi

# Losing the folder ends the scheduler, and leaves the plan.
mv in gone
status=0
wait $scheduler || status=$?
test $status = 1
in_plan ' andromeda '

# So does twilight, with no error.
mkdir in
"$PROGRAM" in dawn --twilight "$(date -u -d '+5 seconds' '+%F %T')" > shown 2> log
grep -q 'the night is over' log
