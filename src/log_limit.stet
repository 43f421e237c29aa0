// Limits the lines that clients can add to standard error. Each source has its own allowance for
// each minute, so that one's flood hides nothing else.
import logging
import tasks

// A failing disk is the server's own news, whichever client runs into it.
pub type Source = member(Text) | strangers | disk_writes | disk_syncs

// With none, it's a connection that hasn't signed in.
pub fn Source.of_client(member: Text?) -> Source { :member(member else return :strangers) }

table allowance(source: Source) -> Int {
  :member(_) or :strangers    => 1_000
  :disk_writes or :disk_syncs => 1
}

pub shared port LogLimit = Tally { admit, end_minute }

default LogLimit = Tally {}

// How many lines each source has caused in this minute, whether or not they were logged.
pub type Tally { lines: Map<Source, Int> = Map() }

spec fn Tally.lines_of(self, source: Source) -> Int { @lines.get(source) else 0 }

// Counts a line, and returns whether it may be logged.
pub fn Tally.admit(edit self, source: Source) -> Bool {
  spec earlier = (old self).lines_of(source)
  claim result == (earlier < if source is :disk_writes | :disk_syncs { 1 } else { 1_000 })
  claim @lines_of(source) == earlier + 1

  // Nobody uses up another's lines.
  claim every other: Source {
    other == source or @lines_of(other) == (old self).lines_of(other)
  }

  edit count = @lines.get_or_insert(source, 0)
  count += 1
  count <= allowance(source)
}

// Starts a new minute, and returns how many lines were left out of the last one, and whose.
pub fn Tally.end_minute(edit self) -> List<(Source, Int)> {
  claim every source: Source { @lines_of(source) == 0 }

  replace(edit @lines, Map()).filter_map((source, count) => {
    if count > allowance(source) { (source, count - allowance(source)) } else { none }
  })
}

// Like `logging.log`, unless the source has used up this minute's allowance.
pub fn log(
  source: Source,
  level: logging.Level,
  message: LogLine,
  fields: [(LogLine, LogLine)] = [],
  numbers: [(LogLine, Int)] = [],
) {
  claim before logging.log(_, _, _, _) { last LogLimit.admit(source) returned true }
  claim logging.log.calls.size <= 1
  claim never uses Log except [logging.log]

  if LogLimit.admit(source) { logging.log(level, message, fields, numbers) }
}

// Ends each minute until it's canceled, and then the last one. So cancel it after the clients have
// gone.
pub fn run() {
  while tasks.sleep(1m) is :woke { log_counts() }

  log_counts()
}

fn log_counts() {
  for (source, count) in LogLimit.end_minute() {
    whose: (LogLine, LogLine) = match source {
      :member(name) => ("member", "{name}")
      :strangers => ("source", "strangers")
      :disk_writes => ("source", "disk_writes")
      :disk_syncs => ("source", "disk_syncs")
    }

    logging.log(:warn, "left lines out of the log", [whose], [("count", count)])
  }
}
