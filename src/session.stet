// One client's conversation. It takes bytes and gives lines, and never waits or touches a socket.
import logging
import ./lines { Line, Splitter }
import ./protocol { Command, Problem }

pub type Session {
  number: Int,  // Tells connections apart in the log.
  splitter: Splitter = Splitter.new(),
  replies: Text = "",
  pub readonly is_ending: Bool = false,  // No more commands are taken.
}

pub fn Session.new(number: Int) -> Session { Session { number } }

// Runs each line that these bytes complete.
pub fn Session.receive(edit self, bytes: [u8]) {
  for byte in bytes {
    if @splitter.push(byte) is some(line) { @answer(line) }
  }
}

// The client will send nothing more. A line without its LF may have been cut, so it isn't run.
pub fn Session.end_input(edit self) {
  if @splitter.is_mid_line() {
    @refuse(Problem.unfinished_line.name, Problem.unfinished_line.explanation)
  }

  @is_ending = true
}

// Returns the next lines to send, or "" if there are none for now.
pub fn Session.take_output(edit self) -> Text { replace(edit @replies, "") }

fn Session.answer(edit self, line: Line) {
  reply = @run(protocol.parse(line)) catch problem {
    return @refuse(problem.name, problem.explanation)
  }

  @replies.add("{reply}\n")
}

fn Session.run(edit self, command: Command) -> Text {
  match command {
    :ping => "OK"
  }
}

// The line itself isn't logged, since it may be private.
fn Session.refuse(edit self, code: Str, explanation: Str) {
  @log("refused a line", [("problem", "{code}")])
  @replies.add(protocol.error_line(code, explanation))
}

fn Session.log(self, event: LogLine, details: [(LogLine, LogLine)]) {
  logging.log(:info, event, details, [("connection", @number)])
}
