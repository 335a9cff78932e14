// Standard error, written by a task of its own so that the plan never waits for its reader.
import exec
import io
import logging
import net
import queue
import system
import tasks
import unix

pub shared port Backlog = queue.Queue<Text> { handle }

pub fn new_backlog() -> queue.Queue<Text> { queue.Queue<Text>.new(system.no_limit) }

fn waiting(take request: queue.Request<Text>) -> queue.Response<Text> { Backlog.handle(request) }

pub fn add(take text: Text) { _ = queue.try_put(waiting, text) }

pub fn close() { queue.close(waiting) }

// Adds each line of the log to the backlog.
pub data QueuedLog {}

pub QueuedLog is Log {
  fn line(self, line: LogLine) { add("{line}\n") }
  fn record(self, record: system.LogRecord) { @line(record.text()) }
  fn is_enabled(self, _level: logging.Level) -> Bool { true }
}

// `conn` can be written without blocking. There's none on the tests' simulated machine, or if the
// program has run out of descriptors.
pub type Stream { conn: net.ConnId?, pub readonly is_also_output: Bool }

pub fn open() -> Stream {
  Stream {
    conn: if Exec.standard_stream(:error) is :ok(conn) { conn } else { none },
    is_also_output: io.is_same_file("/dev/stdout", "/dev/stderr") catch _ { false },
  }
}

// Writes the backlog in order, and returns once it's closed. If a write fails there's nowhere to
// say so, but the next may work, as when a full disk has room again.
pub fn Stream.write_until_closed(self) {
  while queue.pop(waiting) is :ok(text) {
    if @conn is some(conn) {
      _ = Net.write(conn, text)

      // The reader's time is up, so don't let the runtime wait for it on the way out.
      if tasks.is_canceled() { return Net.close(conn) }
    } else {
      _ = Stderr.write(text)
    }
  }
}
