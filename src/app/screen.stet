// Standard output, written by a task of its own so that the plan never waits for its reader.
import io
import logging
import queue
import system
import ./log_stream

pub shared port Screen = queue.Queue<Text> { handle }

pub fn new() -> queue.Queue<Text> { queue.Queue<Text>.new(system.no_limit) }

fn waiting(take request: queue.Request<Text>) -> queue.Response<Text> { Screen.handle(request) }

pub fn show(text: Str) { _ = queue.put(waiting, "{text}\n") }

pub fn close() { queue.close(waiting) }

// Writes all that's shown, in order, and returns once the screen is closed. If the log goes to
// the same place, its writer takes both, since two writers could cut each other's lines.
pub fn write_until_closed(log: log_stream.Stream) {
  while queue.pop(waiting) is :ok(text) {
    if log.is_also_output {
      log_stream.add(text)
    } else {
      io.write_stdout(text) catch e { logging.warn("output was lost", [("cause", "{e}")]) }
    }
  }
}
