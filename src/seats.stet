// Which of a worker's connections may act for them. Each takes a seat as it signs in, and keeps it
// until it ends or a newer one needs it. None of this is saved.
//
// Seats go by token and not by name, so a connection whose token has been replaced doesn't count.
import net
import tasks
import ./crew { TokenHash }

const seats_per_worker = 4
const hang_up_timeout = 1s

// Each seat's key is derived from this by its number.
const seat_keys = tasks.Notify.new()

pub shared port Seats = Seating { admit, leave, is_seated, rivals }

pub type Seating {
  seated: Map<TokenHash, List<Int>> = Map(),  // the numbers of a token's seats, oldest first
  next_number: Int = 0,
  sockets: Map<Int, net.ConnId> = Map(),  // of every connection that has yet to leave
}
  // No worker ever has more than four.
  claim every token: TokenHash { seats_of(self, token).size <= 4 }

  // A number is given out once, so a seat that's lost stays lost.
  claim every token: TokenHash {
    every number in seats_of(self, token) { number < @next_number }
  }

spec fn seats_of(seating: Seating, token: TokenHash) -> [Int] { seating.seated.get(token) else [] }

pub fn Seating.new() -> Seating { Seating {} }

// Returns the new seat's number.
fn Seating.admit(edit self, token: TokenHash, socket: net.ConnId) -> Int {
  // The newcomer always gets a seat, and the oldest is lost only if there were four.
  claim seats_of(self, token) == seats_of(old self, token).last_items(3) + [result]
  claim result == old @next_number and @next_number > result

  // Nobody else loses theirs.
  claim every other: TokenHash {
    other == token or seats_of(self, other) == seats_of(old self, other)
  }

  number = @next_number
  @next_number += 1
  @sockets[number] = socket
  edit numbers = @seated.get_or_insert(token, [])
  numbers.push(number)
  if numbers.size > seats_per_worker {
    oldest = numbers.remove(0)
    seat_keys.derive(oldest).wake_all()
  }

  number
}

fn Seating.leave(edit self, token: TokenHash, number: Int) {
  // That seat is freed, and no other.
  claim seats_of(self, token) == seats_of(old self, token).filter(each => each != number)
  claim every other: TokenHash {
    other == token or seats_of(self, other) == seats_of(old self, other)
  }

  @sockets.swap_remove(number)
  seat_keys.derive(number).wake_all()
  edit numbers = @seated.get(token) else return
  numbers.retain(each => each != number)
  if numbers.is_empty() { @seated.swap_remove(token) }
}

fn Seating.is_seated(self, token: TokenHash, number: Int) -> Bool {
  claim result == seats_of(self, token).has(number)

  @seated.get(token) is some(numbers) and numbers.has(number)
}

// The seats that stand in a newcomer's way, and their sockets. There are none if there's room.
fn Seating.rivals(self, token: TokenHash) -> List<(Int, net.ConnId)> {
  numbers = @seated.get(token) else return []
  if numbers.size < seats_per_worker { return [] }
  numbers.filter_map(number => (number, try @sockets.get(number)))
}

// However its connection ends, even in a panic, a Seat is dropped, and that frees it.
pub unique type Seat { token: TokenHash, number: Int } cleanup Seats.leave(token, number)

pub fn Seat.new(token: TokenHash, socket: net.ConnId) -> Seat {
  wait_for_hang_ups(token)
  Seat { token, number: Seats.admit(token, socket) }
}

// A client may have hung up before its own task has noticed. That task gets a moment to free its
// seat, or a live connection would be replaced for nothing.
fn wait_for_hang_ups(token: TokenHash) {
  tasks.limit_waits(hang_up_timeout, () => {
    for (number, socket) in Seats.rivals(token) {
      if has_hung_up(socket) {
        _ = seat_keys.derive(number).wait_until(forever, () => not Seats.is_seated(token, number))
      }
    }
  })
}

fn has_hung_up(socket: net.Conn) -> Bool {
  Net.peek(socket) is not :quiet
    and tasks.limit_waits(1ms, () => Net.wait_for_close(socket)) is :closed
}

pub fn Seat.is_lost(self) -> Bool { not Seats.is_seated(@token, @number) }

// This is woken when the seat is lost or freed. A watcher has its news wake the same key, so
// whoever waits on it has to check why.
pub fn Seat.key(self) -> tasks.Notify { seat_keys.derive(@number) }
