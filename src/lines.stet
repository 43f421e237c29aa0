// Splits a connection's bytes into lines, in bounded memory, however they arrive.

// The longest line, in bytes, without its LF or CR LF.
pub const max_line_size = 4_096

const max_kept = max_line_size + 1  // The last byte may be the CR of a CR LF.

// Whether this can be one field of a line, without passing for two or ending the line.
pub fn is_field(word: Str) -> Bool {
  not word.is_empty() and not word.has(' ') and not word.has('\n')
}

pub type Line = whole(List<u8>) | too_long

pub type Splitter {
  kept: List<u8> = [],
  has_overflowed: Bool = false,
  received: ProofOnly<List<u8>> = proof_only([]),  // Every byte since the last LF.
}
  claim @has_overflowed == (@received.size > max_kept)
  claim if not @has_overflowed { @kept == @received }

pub fn Splitter.new() -> Splitter { Splitter {} }

// Whether a line has begun, and its LF hasn't come yet.
pub fn Splitter.is_mid_line(self) -> Bool { not @kept.is_empty() }

spec fn without_cr(line: [u8]) -> [u8] {
  if line.size > 0 and line[line.size - 1] == '\r' { line[..line.size - 1] } else { line }
}

// Takes the next byte, and returns the line that it ends, if any.
pub fn Splitter.push(edit self, byte: u8) -> Line? {
  claim @received == if byte == '\n' { [] } else { old @received + [byte] }

  // Each LF ends one line, which is either passed on whole or refused for its length.
  spec sent = without_cr(old @received)
  claim match result {
    none => byte != '\n'
    some(:whole(line)) => byte == '\n' and line == sent and sent.size <= 4_096
    some(:too_long) => byte == '\n' and sent.size > 4_096
  }

  if byte != '\n' {
    if @kept.size < max_kept { @kept.push(byte) } else { @has_overflowed = true }
    @received = proof_only(@received + [byte])
    return none
  }

  Splitter { kept, has_overflowed, .. } = replace(edit self, Splitter {})
  line = kept.strip_suffix("\r") else kept[..]
  if has_overflowed or line.size > max_line_size { :too_long } else { :whole(copy line) }
}
