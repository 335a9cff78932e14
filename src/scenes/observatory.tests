// What the end-to-end tests share. They run the real main on a simulated machine, where the
// submission folder is in/ and the plan folder is out/.
import io
import json
import tasks
import model/times { Second }
import scheduling/plans { Plan }
import server/scenarios {
  CommandResult, HostProcess, main_host, read_file, remove_file, run_command, start_command, wait,
  write_file,
}
import /src/main { at_observatory }

// Times, and what people write

// A plan's times are whole seconds.
pub fn now() -> Moment { Clock.now().round_down(1s) }

pub fn written(moment: Moment) -> Text {
  times.date_and_clock(Second(moment.seconds())).replace(" ", "T")
}

pub fn time_of_day(moment: Moment) -> Text { times.clock(Second(moment.seconds())) }

// With no latest start, that's two hours after the earliest.
pub fn block_text(
  target: Str,
  earliest: Moment,
  latest: Moment? = none,
  length: Duration = 20m,
  priority: Int = 5,
) -> Text {
  window = "earliest: {written(earliest)}\nlatest: {written(latest else (earliest + 2h))}"
  "target: {target}\nlength: {length}\n{window}\npriority: {priority}\n"
}

// A line of closed.txt.
pub fn closure(from: Moment, until: Moment?, why: Str = "rain") -> Text {
  "{written(from)}, {until.map(written) else "further notice"}, {why}\n"
}

// Starting the program

// With no twilight, that's eight hours off.
pub fn arguments(options: Str = "", twilight: Moment? = none, plan_folder: Str = "out") -> Text {
  "{options} in {plan_folder} --twilight {written(twilight else (now() + 8h))}"
}

// Gives the program a second to write its first plan.
pub fn start_scheduler(
  options: Str = "",
  twilight: Moment? = none,
  plan_folder: Str = "out",
) -> HostProcess {
  process = start_command(arguments(options, twilight, plan_folder))
  wait(1s)
  process
}

data Record { msg: Text }

Record is json.Json

// In the result, each of the log's records is replaced by its message.
pub fn run_and_read_log(arguments: Str) -> CommandResult {
  ended = run_command(arguments)
  records = ended.stderr.lines().map(line => json.decode<Record>(line) catch e { panic("{e}") })
  CommandResult { ..ended, stderr: records.map(record => "{record.msg}\n").join("") }
}

// Passes the scene a time that's an hour ahead.
pub fn before_the_night(scene: fn(Moment)) { at_observatory(() => scene(now() + 1h)) }

// Starts a night on which a.txt holds A, and passes the scene A's start, which is an hour ahead.
pub fn with_a_planned(scene: fn(Moment, HostProcess)) {
  at_observatory(() => {
    t = now() + 1h
    save([("a.txt", block_text("A", t))])
    scene(t, start_scheduler(twilight: t + 4h))
  })
}

// Starts a night with m31.txt, and passes the scene its start, which is an hour ahead.
pub fn with_m31_planned(scene: fn(Moment, HostProcess)) {
  at_observatory(() => {
    t = now() + 1h
    save([("m31.txt", block_text("M31", t))])
    scene(t, start_scheduler("--notice 0s"))
  })
}

// Changing the files

// Writes the files at once, and then lets the folder rest.
pub fn save(files: [(Str, Str)]) {
  for (name, contents) in files { write_file("in/{name}", contents) }
  wait(1s)
}

pub fn submit_ten_minutes(name: Str, earliest: Moment, latest: Moment, priority: Int = 5) {
  save([(name, block_text("star", earliest, latest, 10m, priority))])
}

pub fn save_closed(contents: Str) {
  write_file("out/closed.txt", contents)
  wait(1s)
}

pub fn rename(from: Str, to: Str) {
  main_host().run_function(() => io.Folder.open_to_edit("in").rename(from, to))
}

// These change the folder as another machine would, with no report from the watch.
pub fn write_unreported(name: Str, contents: Str) {
  main_host().edit_disk(disk => { disk.files["in/{name}"] = contents.bytes })
}

pub fn remove_unreported(name: Str) {
  main_host().edit_disk(disk => { _ = disk.files.swap_remove("in/{name}") })
}

pub fn rename_unreported(from: Str, to: Str) {
  main_host().edit_disk(disk => {
    if disk.files.swap_remove("in/{from}") is some(contents) { disk.files["in/{to}"] = contents }
  })
}

// Linux reports nothing, as when the folder above loses its permissions.
pub fn deny(paths: List<Text>) {
  main_host().edit_disk(disk => { disk.denied = paths })
}

// Runs the scene while another program writes in/log ten times a second.
pub fn in_a_busy_folder(scene: fn()) {
  tasks.cancel_when(scene, () => {
    while tasks.sleep(100ms) is :woke { write_file("in/log", "x") }
  })
}

pub type Editor = in_place | through_a_copy | moving_away_first | removing_first

pub fn Editor.begin(self, name: Str, contents: Str) {
  match self {
    :in_place => write_file("in/{name}", "")
    :through_a_copy => write_file("in/{name}.tmp", contents)
    :moving_away_first => rename(name, "{name}~")
    :removing_first => remove_file("in/{name}")
  }
}

pub fn Editor.finish(self, name: Str, contents: Str) {
  if self is :through_a_copy {
    rename("{name}.tmp", name)
  } else {
    write_file("in/{name}", contents)
  }
}

// Reading the plan

pub fn plan_text(plan_folder: Str = "out") -> Text { read_file("{plan_folder}/plan.txt") else "" }

pub fn plan_stat() -> io.Stat? { main_host().run_function(() => io.stat("out/plan.txt")) }

// The rows of one of the plan's tables, with single spaces.
pub fn rows(title: Str, plan_folder: Str = "out") -> List<Text> {
  text = plan_text(plan_folder)
  rest = text.cut_text("\n{title}:\n").1 else return []
  rest.cut_text("\n\n").0.lines()[1..].map(row => row.words().list().join(" "))
}

// The starts that the operator's table shows in the two hours from `t`, each as
// "name@minutes after `t`".
pub fn table_in_minutes(t: Moment) -> Text {
  minutes = Map.of_pairs(List.filled_by(121, minute => (time_of_day(t + 1m * minute), minute)))
  rows("Scheduled")
    .filter_map(row => {
      [start, _, name, ..] = row.words().list() else panic("{row}")
      "{name}@{try minutes.get(start)}"
    })
    .join(" ")
}

// The plan in the last line of plan.txt. Its blocks come in order of arrival, each as
// "name=target@minutes after `t`", and then each name that's not taken, with a question mark.
pub fn plan_in_minutes(t: Moment) -> Text {
  record = plan_text().lines().last() else panic("there's no plan")
  plan = json.decode_saved<Plan>(record) catch e { panic("{e}") }
  blocks = plan.entries.map(entry => {
    "{entry.name}={entry.block.target}@{entry.start.map(start => "{(start - t.seconds()) / 60}") else "none"}"
  })

  (blocks + plan.rejected.map(file => "{file.name}?")).join(" ")
}

// The note of a block whose target is X, or why it's unscheduled.
pub fn note(name: Str) -> Text {
  row = (rows("Scheduled") + rows("Unscheduled")).first_where(one => one.contains("{name} X "))
  (row else panic("no {name}")).cut_text("{name} X ").1?.cut(' ').1 else ""
}

// The lines of closed.txt that the plan's table stands for.
pub fn closures_shown() -> Text {
  rows("Dome closed")
    .map(row => {
      [day, hour, a, b, why] = row.words().list() else panic("{row}")
      "{day}T{hour}, {a}{if a == "further" { " " } else { "T" }}{b}, {why}\n"
    })
    .join("")
}

pub const looks_temporary = "its name looks temporary, so it wasn't read: rename it"

// Reading what was printed and logged

// The renames and withdrawals that the operator has been shown.
pub fn reports(scheduler: HostProcess) -> List<Text> {
  scheduler.stdout()
    .lines()
    .filter(line => line.starts_with("renamed") or line.starts_with("withdrawn"))
    .map(line => line.words().list().join(" "))
}

// How often the action has been printed, which has to be as often as it's been logged.
pub fn told(scheduler: HostProcess, action: Str) -> Int {
  printed = scheduler.stdout().lines().count(line => line.starts_with("{action} "))
  expect scheduler.stderr().count(`"msg":"ACTION"`.replace("ACTION", action)) == printed
  printed
}
