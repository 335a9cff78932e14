// Standard output, written by a task of its own so that the plan never waits for its reader.
import io
import logging
import queue
import system

pub shared port Screen = queue.Queue<Text> { handle }

pub fn new() -> queue.Queue<Text> { queue.Queue<Text>.new(system.no_limit) }

fn waiting(take request: queue.Request<Text>) -> queue.Response<Text> { Screen.handle(request) }

pub fn show(text: Str) { _ = queue.put(waiting, "{text}\n") }

pub fn close() { queue.close(waiting) }

// Writes all that's shown, in order, and returns once the screen is closed.
pub fn write_until_closed() {
  while queue.pop(waiting) is :ok(text) {
    io.write_stdout(text) catch e { logging.warn("output was lost", [("cause", "{e}")]) }
  }
}
