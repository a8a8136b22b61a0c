// Parses a line into a request. README.md lists the commands.
import ./addresses
import ./block { TravelCost }
import ./commands { Command, SupervisorCommand, WorkerCommand }
import ./district { Transfer }
import ./draft { Percent }
import ./names { BlockName, pool_label, WorkerName }
import ./rejection { Rejection }

// `hire` and `replace_token` become commands once the server has made a token for them.
pub type Request = show | watch | hire(WorkerName) | replace_token(WorkerName) | command(Command)

// Returns the token in a connection's first line. A supervisor's may have spaces inside it.
pub fn parse_sign_in(line: [u8]) -> Text? {
  text = (try line.utf8()).trim()
  ["AUTH", _, ..] = text.words().list()[..] else return none
  text.trim_prefix("AUTH").trim()
}

pub fn parse(line: [u8]) -> Request {
  text = line.utf8() else fail Rejection(:unknown)
  words = text.words().list()
  match words[..] {
    ["SHOW"] => :show
    ["WATCH"] => :watch
    ["HIRE", worker] => :hire(parse_worker(worker))
    ["TOKEN", worker] => :replace_token(parse_worker(worker))
    ["DISMISS", worker] => for_supervisor(:dismiss(parse_worker(worker)))
    ["BLOCK", block, travel, unvisited, neighbors] => for_supervisor(
      :add_block(
        parse_block(block),
        parse_travel(travel),
        addresses.parse(unvisited) else fail Rejection(:usage, "addresses"),
        if neighbors == "-" { [] } else { parse_blocks(neighbors) },
      )
    )
    ["REMOVE", block] => for_supervisor(:remove_block(parse_block(block)))
    ["UNLINK", first, second] => for_supervisor(:unlink(parse_block(first), parse_block(second)))
    ["MOVE", _, ..] => for_supervisor(:move(words[1..].chunks(3).map(parse_transfer)))
    ["BALANCE", percent] => for_supervisor(:balance(parse_percent(percent), :waiting))
    ["BALANCE", percent, "all"] => for_supervisor(:balance(parse_percent(percent), :whole_pool))
    ["ACCEPT", number] => for_supervisor(:accept(parse_proposal(number)))
    ["DECLINE", number] => for_supervisor(:decline(parse_proposal(number)))
    ["OVERRIDE", worker, "*"] => for_supervisor(:override_all(parse_worker(worker)))
    ["OVERRIDE", worker, blocks] =>
      for_supervisor(:override(parse_worker(worker), parse_blocks(blocks)))
    ["RELEASE", blocks] => for_worker(:release(parse_blocks(blocks)))
    ["VISIT", block, address] => for_worker(
      :visit(
        parse_block(block),
        addresses.parse_address(address) else fail Rejection(:usage, "address"),
      )
    )
    ["RESIGN"] => for_worker(:resign)
    [word, ..] if is_command(word) => fail Rejection(:usage)
    else => fail Rejection(:unknown)
  }
}

fn for_supervisor(take command: SupervisorCommand) -> Request { :command(:by_supervisor(command)) }

fn for_worker(take command: WorkerCommand) -> Request { :command(:by_worker(command)) }

fn is_command(word: Str) -> Bool {
  word is "SHOW" | "WATCH" | "HIRE" | "TOKEN" | "BLOCK" | "REMOVE" | "MOVE" | "OVERRIDE" | "RELEASE"
    | "VISIT" | "DISMISS" | "RESIGN" | "ACCEPT" | "DECLINE" | "BALANCE" | "UNLINK"
}

fn parse_transfer(words: [Str]) -> Transfer {
  [from, to, blocks] = words else fail Rejection(:usage)
  if from == to { fail Rejection(:usage, "territory") }
  Transfer { from: parse_owner(from), to: parse_owner(to), blocks: parse_blocks(blocks) }
}

fn parse_owner(word: Str) -> WorkerName? {
  if word == pool_label { none } else { parse_worker(word) }
}

fn parse_worker(word: Str) -> WorkerName {
  WorkerName.of(word) else fail Rejection(:usage, "worker")
}

fn parse_block(word: Str) -> BlockName { BlockName.of(word) else fail Rejection(:usage, "block") }

fn parse_blocks(word: Str) -> List<BlockName> { word.split(',').list().map(parse_block) }

fn parse_travel(word: Str) -> TravelCost {
  number = word.parse_digits(10) else fail Rejection(:usage, "travel")
  TravelCost.of(number) else fail Rejection(:usage, "travel")
}

fn parse_percent(word: Str) -> Percent {
  number = word.parse_digits(10) else fail Rejection(:usage, "percent")
  Percent.of(number) else fail Rejection(:usage, "percent")
}

fn parse_proposal(word: Str) -> Int {
  word.parse_digits(10) else fail Rejection(:usage, "proposal")
}
