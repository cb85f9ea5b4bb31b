// Parses a line into a request. README.md lists the commands.
import ./refusal { Refusal }
import ./source { Source }

pub type Request = add_source(Source) | quit

pub fn parse(line: [u8]) -> Request {
  text = line.utf8() else fail Refusal(:bad, "a request has to be UTF-8")
  (command, after) = text.trim().cut(' ')
  rest = (after else "").trim()
  match (command.upper_ascii()[..], rest) {
    ("SOURCE", _) => :add_source(source.parse(rest))
    ("QUIT", "") => :quit
    else => fail Refusal(:unknown, "the commands are SOURCE and QUIT")
  }
}
