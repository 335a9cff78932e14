// Joins the layers: reads the folder, replans, saves and reports, until twilight.
import clock
import codec
import io
import logging
import sha256
import tasks
import model/closures { Dome }
import model/times { Second }
import parsing/block_file
import parsing/closure_file
import scheduling/identity { Submission }
import scheduling/ownership
import scheduling/plans { Plan }
import scheduling/replanning { Night }
import scheduling/standing { Sight }
import watching/closure_watch { Contents }
import watching/inbox { Inbox }
import watching/listing { Listing, Reach }
import ./changes
import ./plan_file { Hold }
import ./screen
import ./wording

pub data Config { submissions: Path, reach: Reach, output: Path, twilight: Second, notice: Second }

// The new plan couldn't be written, and the old one is still in place.
pub data NotSaved { cause: io.Error }

const retry_time = 5s

pub fn run(config: Config) {
  // The first plan follows the saved one, and each of the others follows the one before.
  claim never uses update except [update_saved, update_patiently]
  claim update_saved.calls.size <= 1
  claim before update_patiently(previous, _, _, _, _) {
    last update returned plan and previous == plan
  }

  // A plan that's written again is the latest.
  claim before keep_in_place(kept, _, _) { last update returned plan and kept == plan }

  var hold = Hold(config.output)
  var folder = Inbox.open(config.submissions, config.reach)
  var closed_txt: Contents? = none  // As it was last read.
  var plan = update_saved(edit folder, edit closed_txt, config)
  screen.show(wording.plan_text(plan))
  while Clock.now() < Moment.from_seconds(config.twilight) {
    wake_at = Moment.from_seconds(next_event(plan))
    tasks.cancel_when_with(
      edit hold,
      () => folder.wait_for_change(),
      lent => tasks.cancel_when(
        () => keep_in_place(plan, edit lent, config.output),
        () => tasks.cancel_when(
          () => closure_watch.wait_for_change(config.output, closed_txt),
          () => { _ = clock.sleep_until(wake_at, 5s) },
        ),
      ),
    )

    plan = update_patiently(plan, edit folder, edit closed_txt, edit hold, config)
  }

  logging.info("the night is over")
}

// Writes the plan again whenever its folder lacks it. That takes no replan, which would end the
// program in an outage of the submission folder. Returns if the task is canceled, or if another
// scheduler has the folder, which the next replan then finds too.
fn keep_in_place(plan: Plan, edit hold: Hold, folder: Path) {
  claim before plan_file.restore(_, given) { given == plan and last Hold.renew returned _ }

  while tasks.sleep(retry_time) is :woke {
    if not plan_file.is_missing(folder) { continue }

    {
      hold.renew(folder) catch plan_file.InUse(_) { return }
      plan_file.restore(folder, plan)
      logging.warn("plan.txt was missing, and has been written again")
    } catch e {
      if not tasks.is_canceled() {
        logging.error("plan.txt is missing, and can't be written", [("cause", "{e}")])
      }
    }
  }
}

// The next start or end of a block, or else twilight. Saving the plan at each start is what keeps
// the block started if the clock is later set back.
fn next_event(plan: Plan) -> Second {
  var soonest = plan.twilight
  for entry in plan.entries {
    start = entry.start else continue
    for moment in [start, Second(start + entry.block.length)] {
      if moment >= plan.as_of { soonest = min(soonest, moment) }
    }
  }

  soonest
}

fn update_saved(edit folder: Inbox, edit closed_txt: Contents?, config: Config) -> Plan {
  claim before update(previous, given, _, _) {
    last plan_file.resume returned saved
      and previous == saved.0
      and last Inbox.read_at_rest returned listed
      and given == listed
  }

  // The saved closures stand unless closed.txt was found gone, or good, even on a new night.
  claim before update(_, _, dome, _) {
    (last plan_file.resume returned saved and dome.closures == saved.1.closures)
      or any closure_watch.read_at_rest returned contents { is_good_or_gone(contents) }
  }

  claim update.calls.size <= 1
  claim if succeeds { last update returned plan and result == plan }

  (saved, saved_dome) = plan_file.resume(config.output, config.twilight, second_at(Clock.now()))
  (listed, dome) = read_at_rest(saved, saved_dome, edit folder, edit closed_txt, config)
  update(saved, listed, dome, config)
}

// A full disk in the middle of the night leaves the old plan in force until there's room.
fn update_patiently(
  plan: Plan,
  edit folder: Inbox,
  edit closed_txt: Contents?,
  edit hold: Hold,
  config: Config,
) -> Plan {
  claim before update(previous, given, _, _) {
    previous == plan and last Inbox.read_at_rest returned listed and given == listed
  }

  // The closures stand unless closed.txt was found gone, or good.
  claim before update(_, _, dome, _) {
    dome.closures == plan.dome.closures
      or any closure_watch.read_at_rest returned contents { is_good_or_gone(contents) }
  }

  claim if succeeds { last update returned next and result == next }

  var dome = copy plan.dome
  loop {
    (listed, latest) = read_at_rest(plan, dome, edit folder, edit closed_txt, config)
    dome = latest
    return ({
      hold.renew(config.output) catch io.Error(cause) { fail NotSaved { cause } }
      update(plan, listed, dome, config)
    }) catch NotSaved(e) {
      if Clock.now() >= Moment.from_seconds(config.twilight) { fail e }
      logging.error("the plan wasn't saved, so the old one stands", [("cause", "{e.cause}")])
      _ = tasks.sleep(retry_time)
      continue
    }
  }
}

// The folder and closed.txt rest at the same time. A busy folder takes longer, so closed.txt is
// then read again, in case it has changed meanwhile.
fn read_at_rest(
  plan: Plan,
  dome: Dome,
  edit folder: Inbox,
  edit closed_txt: Contents?,
  config: Config,
) -> (Listing, Dome) {
  (listed, first) = tasks.all(
    () => folder.read_at_rest(plan.file_digests()),
    () => closure_watch.read_at_rest(config.output, closed_txt, inbox.longest_wait),
  )
  second = closure_watch.read_at_rest(config.output, first, inbox.quiet_time)
  closed_txt = second
  (listed, dome_after(dome_after(dome, first), second))
}

spec fn is_good_or_gone(contents: Contents) -> Bool {
  contents is :absent
    or (contents is :bytes(bytes)
      and closure_file.has_text(bytes)
      and bytes.ends_with("\n")
      and closure_file.parse(bytes) returns _)
}

fn dome_after(dome: Dome, contents: Contents) -> Dome {
  claim if contents is :absent { result == Dome {} }
  claim if contents is :bytes(bytes) and closure_file.parse(bytes) returns all {
    result == Dome { closures: all }
  }

  // An empty or mistaken file never opens the dome, and the plan says that something is wrong.
  claim is_good_or_gone(contents)
    or (result.closures == dome.closures and result.problem is not none)

  match contents {
    :absent => Dome {}
    :unreadable(reason) => Dome { ..dome, problem: "it can't be read: {reason}" }
    :bytes(bytes) => Dome { closures: closure_file.parse(bytes) } catch e {
      Dome { ..dome, problem: e.message() }
    }
  }
}

fn update(previous: Plan, listed: Listing, dome: Dome, config: Config) -> Plan {
  proved require listed.has_no_repeats()
  claim before publish_next(before, submissions, unread, given, _) {
    before == previous
      and given == dome
      and unread == listed.unread
      and submissions.size >= listed.items.size
      and (every i in 0..listed.items.size { is_read_from(submissions[i], listed.items[i]) })
      and submissions[listed.items.size..] == standing.files(previous, sight_of(listed))
  }

  claim if succeeds { last publish_next returned plan and result == plan }
  claim if fails NotSaved(_) { plan_file.publish_staged never called }

  files = listed.items.map(submission) + standing.files(previous, sight_of(listed))
  plan = publish_next(previous, files, listed.unread, dome, config)
  found = changes.between(previous, plan)
  if not found.is_empty() {
    changes.log(plan, found)
    screen.show("Replanned at {times.clock(plan.as_of)} UTC\n{changes.text(found)}")
  }

  plan
}

fn sight_of(listed: Listing) -> Sight {
  Sight { listed: listed.names(), standing: listed.standing() }
}

// The operator follows the old plan until the new one is in place, and a block could start in
// between. So each plan is made for a moment just ahead, and made again if it's not ready by then.
fn publish_next(
  previous: Plan,
  submissions: [Submission],
  unread: [Text],
  dome: Dome,
  config: Config,
) -> Plan {
  proved require ownership.is_listing(submissions), ownership.are_apart(submissions, unread)
  claim before replanning.replan(before, files, night, _, names) {
    before == previous
      and files == submissions
      and names == unread
      and night.twilight == config.twilight
      and night.notice == config.notice
      and night.dome == dome
  }

  claim before plan_file.stage(_, plan) { last replanning.replan returned made and plan == made }

  // A plan is only put in place once it's safely written, and while its moment is still ahead.
  claim before plan_file.publish_staged(_) {
    last plan_file.stage(_, plan) returned _
      and last Clock.now returned now
      and now < Moment.from_seconds(plan.as_of)
  }

  claim if succeeds {
    plan_file.publish_staged returned _
      and last plan_file.stage(_, plan) returned _
      and result == plan
  }

  claim if fails NotSaved(_) { plan_file.publish_staged never called }

  night = Night { twilight: config.twilight, notice: config.notice, dome }
  var lead = 1s
  loop {
    as_of = second_at((Clock.now() + lead).round_up(1s))
    began = Clock.monotonic()
    plan = replanning.replan(previous, submissions, night, as_of, unread)
    planning_time = clock.since(began)
    plan_file.stage(config.output, plan) catch cause { fail NotSaved { cause } }
    if Clock.now() + 250ms < Moment.from_seconds(plan.as_of) {
      plan_file.publish_staged(config.output)
      return plan
    }

    lead = lead * 2 + planning_time
  }
}

fn second_at(moment: Moment) -> Second {
  Second.of(moment.seconds()) else panic("the clock is outside the years 1970 to 9999")
}

// A file counts as a block exactly if it parses as one, and is known by all of its bytes.
spec fn is_read_from(read: Submission, item: listing.Item) -> Bool {
  read.name == item.name
    and if item.contents is :bytes(bytes) {
      read.digest == codec.hex(sha256.sha256(bytes))
        and if block_file.parse(bytes) returns block {
          read.reading == :block(block)
        } else {
          not ownership.is_valid(read)
        }
    } else {
      read.digest is none and not ownership.is_valid(read)
    }
}

fn submission(item: listing.Item) -> Submission {
  claim is_read_from(result, item)

  match item.contents {
    :unreadable(reason) | :unlisted_subfolder(reason) => Submission {
      name: item.name,
      digest: none,
      reading: :problem(reason),
    }
    :bytes(bytes) => {
      reading: identity.Reading = :block(block_file.parse(bytes)) catch e { :problem(e.message()) }
      Submission { name: item.name, digest: listing.digest(bytes), reading }
    }
  }
}
