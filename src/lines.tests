fn split(input: [u8]) -> List<Line> {
  var splitter = Splitter.new(), found = List<Line>()
  for byte in input {
    if splitter.push(byte) is some(line) { found.push(line) }
  }

  found
}

fn whole(text: Str) -> Line { :whole(copy text.bytes) }

test "a line ends with LF or CR LF, and an unfinished one is held back" {
  expect split("a\nb\r\n\nc\rd\r\r\ne") == [whole("a"), whole("b"), whole(""), whole("c\rd\r")]
}

test "the limit is 4,096 bytes, with either ending" {
  ending = each("\n", "\r\n")
  longest = "x".repeat(4_096)
  expect split("{longest}{ending}") == [whole(longest)]
  expect split("{longest}x{ending}") == [:too_long]
  expect split("{longest}\rx{ending}") == [:too_long]
}

test "no part of a long line is taken for a line, and the next one is read as usual" {
  expect split("{"PING ".repeat(5_000)}\nPING\n") == [:too_long, whole("PING")]
}
