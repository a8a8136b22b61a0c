// Who a client is. Supervisors' tokens come from a setting, and workers' from the store.
import codec
import net
import sha256
import server/auth_throttle
import server/config
import ./crew { Crew, TokenHash }
import ./names { WorkerName }
import ./rejection { Rejection }

// A worker's token is remembered because it can be taken away while they're connected.
pub type Caller = supervisor(name: Text) | worker(name: WorkerName, token_hash: TokenHash)

pub fn new_token() -> Text { codec.hex(Random.bytes(16)) }

pub fn hash_token(token: Str) -> TokenHash { sha256.sha256(token) }

pub fn identify(
  socket: net.Conn,
  token: Str,
  supervisors: config.Tokens,
  crew: Crew,
) -> auth_throttle.Outcome<Caller> {
  // A worker's token signs in that worker, and only a token from the setting signs in a supervisor.
  claim if crew.owner_of_token(hash_token(token)) is some(owner) {
    result == :valid(:worker(owner, hash_token(token)))
  } else if result is :valid(caller) {
    caller is :supervisor(who)
      and any auth_throttle.verify_token_text(_, given, _) returned outcome {
        given == token and outcome == :valid(who)
      }
  }

  // A worker's token is too long to guess, so only the other tries are throttled.
  token_hash = hash_token(token)
  if crew.owner_of_token(token_hash) is some(name) { return :valid(:worker(name, token_hash)) }

  match auth_throttle.verify_token_text(socket, token, supervisors) {
    :valid(name) => :valid(:supervisor(name))
    :invalid => :invalid
    :try_later => :try_later
  }
}

pub fn Caller.has_valid_token(self, crew: Crew) -> Bool {
  match self {
    :supervisor(_) => true
    :worker(name, token_hash) => crew.owner_of_token(token_hash) == name
  }
}

pub fn Caller.check_token(self, crew: Crew) {
  if not @has_valid_token(crew) { fail Rejection(:token) }
}
