// What every scene uses. A scene runs the real main on a simulated network, disk and clock.
import tasks
import server/scenarios { close, power_loss, start, write_bytes }
import /src/main

with scenarios

// ## The server

// Starts the server, and signs in two supervisors on the connections "sue" and "sam".
pub fn with_server(scenario: fn()) {
  scenarios.run(
    main.main,
    settings: [
      "--listen",
      "127.0.0.1:8090",
      "SUPERVISORS=sue:token-of-supervisor-sue,sam:token-of-supervisor-sam",
    ],
    () => {
      for name in ["sue", "sam"] { sign_in_supervisor(name, name) }
      scenario()
    },
  )
}

pub fn restart_after_power_loss() {
  power_loss()
  start([])
  close("sue")
  sign_in_supervisor("sue")
}

// ## Sending and receiving

// Sends a request on the named connection, which stays open, and returns all that arrives.
pub fn send(connection: Str, request: Str) -> Text {
  write_bytes(connection, "{request}\n", 10s).bytes().utf8_lossy().trim_end()
}

pub fn receive(connection: Str) -> Text {
  write_bytes(connection, "", 1s).bytes().utf8_lossy().trim_end()
}

pub fn last_line(connection: Str, request: Str) -> Text {
  send(connection, request).lines().last() else panic("there was no reply")
}

// Sends each request on its connection at the same time, and returns the replies in that order.
pub fn send_at_once(requests: [(Str, Str)]) -> List<Text> {
  simulate(
    only: [],
    () => tasks.map(requests, ((connection, request)) => send(connection, request)),
  )
}

pub fn watch(connection: Str) { expect send(connection, "WATCH").ends_with("\nOK") }

pub fn expect_can_show(connections: [Str], revision: Int) {
  for connection in connections {
    expect send(connection, "SHOW").ends_with("\nsync {revision}\nOK")
  }
}

pub fn expect_last_reply(connection: Str, request: Str, expected: Str) {
  reply = write_bytes(connection, "{request}\n", 10s)
  expect reply.bytes().utf8_lossy() == "{expected}\n"
  expect reply.is_closed()
}

// The client sends nothing more, and gets just these lines before the server closes the connection.
pub fn expect_goodbye(connection: Str, expected: Str = "BYE replaced") {
  reply = write_bytes(connection, "", 1s)
  expect reply.bytes().utf8_lossy() == "{expected}\n"
  expect reply.is_closed()
}

// ## Signing in

pub type Person = ann | bo | sue  // for the scenes that generate who acts

pub fn sign_in_supervisor(connection: Str, name: Str = "sue") {
  expect send(connection, "AUTH token-of-supervisor-{name}") == "OK supervisor {name}"
}

pub fn sign_in_ann(token: Str, connections: [Str]) {
  for connection in connections { expect send(connection, "AUTH {token}") == "OK worker ann" }
}

pub fn token_in(reply: Str) -> Text { reply.strip_prefix("OK ") else panic("no token in {reply}") }

// Hires a worker, signs them in on a connection with their name, and returns their token.
pub fn hire(name: Str) -> Text {
  token = token_in(send("sue", "HIRE {name}"))
  expect send(name, "AUTH {token}") == "OK worker {name}"
  token
}

// ## Proposals

pub fn proposals_shown(connection: Str) -> List<Text> {
  send(connection, "SHOW")
    .lines()
    .filter_map(line => { line.strip_prefix("proposal ").map(rest => copy rest) })
}

// What Sue is told of proposals when she sends this, and then her reply.
pub fn proposal_news(request: Str) -> List<Text> {
  send("sue", request)
    .lines()
    .filter(line => line.contains("proposal") or line[0] is 'A'..='Z')
    .map(line => copy line)
}
