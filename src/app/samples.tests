// Plans for this folder's tests, on a night from 00:00 to 06:00. Times are in minutes.
import model/blocks { Block }
import model/closures { Closure, Dome }
import scheduling/identity { Submission }
import scheduling/plans { Plan }
import scheduling/replanning { Night }

const twilight = 6 * 3600

// A file that asks for half an hour.
pub fn file(target: Str, earliest: u16, latest: u16, priority: Int = 1) -> Submission {
  block = Block {
    target,
    length: 1800,
    earliest: Int(earliest) * 60,
    latest: Int(latest) * 60,
    priority,
  }

  Submission { name: "{target.lower_ascii()}.txt", digest: "{block}", reading: :block(block) }
}

pub fn closure(from: u16, until: u16?, why: Str = "rain") -> Closure {
  Closure { from: Int(from) * 60, until: until.map(minute => Int(minute) * 60), why }
}

pub fn next_plan(previous: Plan, files: [Submission], minute: u16, dome: Dome = Dome {}) -> Plan {
  replanning.replan(previous, files, Night { twilight, notice: 0, dome }, Int(minute) * 60)
}

pub fn first_plan(files: [Submission]) -> Plan { next_plan(Plan.empty(twilight), files, 0) }
