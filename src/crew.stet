// The workers, and the tokens that they sign in with.
import server/store
import ./limits { max_key_size, mirror_history, max_workers }
import ./names { WorkerName }
import ./rejection { Rejection }

// A token's SHA-256 hash. The token itself is never saved.
pub type TokenHash = [u8; 32]

// A worker who is leaving has no territory, but can sign in to hand over the blocks that they hold.
pub type Status = working | leaving

pub data Worker { token_hash: TokenHash, status: Status = :working }
pub data WorkerIndexes { token_hash: store.Index<TokenHash> }

pub WorkerIndexes is store.Indexes<WorkerName, Worker> {
  fn add_keys(edit self, _name: WorkerName, worker: Worker) {
    @token_hash.add_unique(worker.token_hash)
  }
}

pub type Crew {
  pub readonly workers: store.Table<WorkerName, Worker, store.InMemory, WorkerIndexes> =
    store.Table(max_key_bytes: max_key_size, max_history: mirror_history),
}

pub Crew is store.Tables

pub fn Crew.new() -> Crew { Crew {} }

pub fn Crew.hire(edit self, name: WorkerName, token_hash: TokenHash) {
  if @workers.has(name) { fail Rejection(:exists, name) }
  if @workers.size() >= max_workers { fail Rejection(:full, "workers") }
  @workers.insert(name, Worker { token_hash })
}

pub fn Crew.replace_token(edit self, name: WorkerName, token_hash: TokenHash) {
  was_found = @workers.update(name, worker => { worker.token_hash = token_hash })
  if not was_found { fail Rejection(:no_worker, name) }
}

pub fn Crew.owner_of_token(self, token_hash: TokenHash) -> WorkerName? {
  (name, _) = try @workers.find(it => it.token_hash, token_hash)
  name
}

pub fn Crew.status(self, name: WorkerName) -> Status {
  @workers.get(name)?.status else fail Rejection(:no_worker, name)
}

// In order of name.
pub fn Crew.working(self) -> List<WorkerName> {
  @workers.all().keys().filter(name => @workers.get(name)?.status == :working)
}

pub fn Crew.check_is_working(self, name: WorkerName) {
  if @status(name) is :leaving { fail Rejection(:leaving, name) }
}

pub fn Crew.begin_leaving(edit self, name: WorkerName) {
  was_found = @workers.update(name, worker => { worker.status = :leaving })
  if not was_found { fail Rejection(:no_worker, name) }
}

pub fn Crew.remove(edit self, name: WorkerName) { @workers.remove(name) }
