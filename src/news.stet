// Tells the connections that are watching when the district has changed. Updating them all takes a
// while, so there's a pause after each announcement, and the next covers whatever came meanwhile.
import tasks
import ./state { database }

// This is more than one update costs, so most of the server's time is left for commands.
const pause_per_watcher = 100us

// A watcher may hear of a command up to a second late.
const max_pause = 750ms

// An update costs more for each command that it covers, so a long backlog would make it late.
const max_commands_in_pause = 500

pub shared port News = Audience { join, leave, announce, revision }

pub type Audience {
  announced: Int = 0,
  keys: Map<Int, tasks.Notify> = Map(),  // by each subscription's number
  next_number: Int = 0,
}

pub fn Audience.new() -> Audience { Audience {} }

fn Audience.join(edit self, key: tasks.Notify) -> Int {
  number = @next_number
  @next_number += 1
  @keys[number] = key
  number
}

fn Audience.leave(edit self, number: Int) { @keys.swap_remove(number) }

// Returns how many are watching.
fn Audience.announce(edit self, revision: Int) -> Size {
  @announced = revision
  for _, key in @keys { key.wake_all() }
  @keys.size
}

fn Audience.revision(self) -> Int { @announced }

// While this lasts, its key is woken at each announcement.
pub unique type Subscription { number: Int } cleanup News.leave(number)

pub fn Subscription.new(key: tasks.Notify) -> Subscription {
  Subscription { number: News.join(key) }
}

// Runs until it's canceled.
pub fn announce_changes() {
  while not tasks.is_canceled() {
    wait_for_commands(1)
    watchers = News.announce(database.state().revision)
    _ = tasks.sleep(0s)  // The watchers go first, or their updates could use up the whole pause.
    tasks.limit_waits(pause_after(watchers), () => wait_for_commands(max_commands_in_pause))
  }
}

fn pause_after(watchers: Size) -> Duration { min(pause_per_watcher * watchers, max_pause) }

expect pause_after(each(5_000, 20_000, 1_000_000)) < 1s

// Waits until this many have been accepted since the last announcement.
fn wait_for_commands(count: Int) {
  while not tasks.is_canceled() {
    revision = database.state().revision
    if revision - News.revision() >= count { return }
    wait_for_change(revision)
  }
}

// If the store can't tell, as when memory is short, this just waits a while.
fn wait_for_change(revision: Int) {
  change = database.watch(state => state.revision != revision) catch _ {
    _ = tasks.sleep(100ms)
    return
  }

  _ = change.key.wait_until(forever, () => change.is_due())
}
