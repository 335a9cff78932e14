// dropsched SUBMISSIONS OUTPUT --twilight TIME [--notice DURATION] [--subfolders]
import cli
import file_watch
import io
import logging
import tasks
import model/times { Second }
import scheduling/plans { Plan }
import scheduling/replanning
import watching/closure_watch
import watching/listing
import ./app/log_stream { Backlog }
import ./app/plan_file
import ./app/screen { Screen }
import ./app/service { Config }

// The whole program reads no file but those that pass the name check, closed.txt and its own plan.
claim never uses files except [
  listing.read_folder,
  closure_watch.read,
  plan_file.resume,
  io.save,
  io.save_new,
  io.rename,
  io.sync_parent,
  io.make_folders,
  io.is_same_file,
  plan_file.Hold.new,
  io.stat,
  file_watch.watch_tree_filtered,
  file_watch.TreeWatch.next_skipping,
]

// Only one function puts a new plan in place, only one writes a missing plan again, and only one
// begins a night with nothing started.
claim never uses io.rename except [plan_file.publish_staged]
claim never uses io.save except [plan_file.stage]
claim never uses plan_file.publish_staged except [service.publish_next]
claim never uses io.save_new except [plan_file.restore]
claim never uses plan_file.restore except [service.keep_in_place]
claim never uses Plan.empty except [plan_file.resume]

// An ordinary print waits for its reader, and ends the program if there's none.
claim never uses Console except [cli.read, cli.report, io.write_stdout]
claim never uses io.write_stdout except [screen.write_until_closed]
claim never uses Stderr except [log_stream.Stream.write_until_closed]

// Keeps tonight's observing plan in step with a folder of submitted blocks, until twilight.
data Options {
  submissions: cli.File,  // the folder that astronomers drop their blocks into
  output: cli.File,       // the folder to keep plan.txt in, where closed.txt closes the dome
  twilight: Text,         // when morning twilight begins, in UTC, as in "2027-01-08 05:40"
  notice: Notice = 1m,    // how long the operator gets before a newly planned start
  subfolders: Bool,       // also take the files directly inside each subfolder of SUBMISSIONS
}

Options is cli.Cli {
  submissions as "SUBMISSIONS"
  output as "OUTPUT"
  twilight as "--twilight TIME"
  notice as "--notice DURATION"
}

type Notice = Duration
  where 0s <= it <= 24h and it.micros() % 1_000_000 == 0, "must be whole seconds, from 0s to 24h"

fn read_config() -> Config {
  options = cli.read<Options>("dropsched")
  twilight = times.parse(options.twilight)
    else fail cli.invalid("dropsched", "--twilight needs a date and a time, as in 2027-01-08T05:40")
  if Moment.from_seconds(twilight) <= Clock.now() {
    fail cli.invalid("dropsched", "--twilight has already passed")
  }

  Config {
    submissions: options.submissions.path(),
    reach: if options.subfolders { :subfolders(options.output.path()) } else { :top_only },
    output: options.output.path(),
    twilight,
    notice: Second(options.notice.seconds()),
  }
}

fn serve(config: Config) -> u8 {
  io.make_folders(config.output)
  if io.is_same_file(config.submissions, config.output) {
    return cli.report(cli.invalid("dropsched", "OUTPUT can't be the submission folder"))
  }

  run_with_streams(config)
}

// An ordinary log line waits for its reader too, so Log must stay out of this list.
fn run_with_streams(config: Config) -> u8
    uses files, tasks, Clock, Timer, Random, Stdout, Stderr, programs, Log.implement {
  log = log_stream.open()
  with Backlog = log_stream.new_backlog(), Screen = screen.new(), Log = log_stream.QueuedLog {} {
    with Log = logging.JsonLogger.new() {
      tasks.cancel_when(
        () => {
          code = run_night(config)
          screen.close()
          _ = tasks.sleep(5s)  // A reader that has fallen behind gets this long to catch up.
          code
        },
        () => write_streams(log),
      )
    }
  }
}

// The log is closed last, since the screen may add to it.
fn write_streams(log: log_stream.Stream) {
  _ = tasks.all(
    () => {
      screen.write_until_closed(log)
      log_stream.close()
    },
    () => log.write_until_closed(),
  )
}

fn run_night(config: Config) -> u8 {
  service.run(config) catch failure {
    return match failure {
      io.Error(e) => io.report(1, "dropsched: {e}")
      service.NotSaved(e) => io.report(1, "dropsched: the plan wasn't saved: {e.cause}")
      plan_file.InUse(_) =>
        io.report(1, "dropsched: another scheduler is using {config.output.display()}")
      plan_file.Damaged(_) => io.report(
        1,
        "dropsched: {plan_file.path(config.output).display()} is damaged, or isn't a plan. Move it away to start afresh, which forgets what has started",
      )
      replanning.TwilightTooEarly(e) =>
        io.report(2, "dropsched: {e.name} has started, and wouldn't end before that --twilight")
    }
  }

  0
}

fn main() -> u8 {
  config = read_config() catch e { return cli.report(e) }
  serve(config) catch e { io.report(1, "dropsched: {e}") }
}
