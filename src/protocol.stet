// Parses a line into a request. README.md lists the commands.
import ./names { WorkerName }
import ./rejection { Rejection }

pub type Request = hire(WorkerName) | replace_token(WorkerName)

// Returns the token in a connection's first line.
pub fn parse_sign_in(line: [u8]) -> Text? {
  ["AUTH", token] = (try line.utf8()).words().list()[..] else return none
  token
}

pub fn parse(line: [u8]) -> Request {
  text = line.utf8() else fail Rejection(:unknown)
  match text.words().list()[..] {
    ["HIRE", worker] => :hire(parse_worker(worker))
    ["TOKEN", worker] => :replace_token(parse_worker(worker))
    [word, ..] if is_command(word) => fail Rejection(:usage)
    else => fail Rejection(:unknown)
  }
}

fn is_command(word: Str) -> Bool { word is "HIRE" | "TOKEN" }

fn parse_worker(word: Str) -> WorkerName {
  WorkerName.of(word) else fail Rejection(:usage, "worker")
}
