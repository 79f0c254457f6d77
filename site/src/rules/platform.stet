// The queue at one station, and a record of how long its riders have waited. Times are in seconds.
import ./cabin { Cabin, Rider, first_in_line, passed_by, seats }

pub type Platform {
  pub readonly queue: List<Rider> = [],
  pub readonly boarded: Int = 0,
  // These two cover only the riders who have boarded.
  past_waits: Int = 0,
  longest_past_wait: Int = 0,
}
  claim has_wheelchairs_first(@queue)

spec fn has_wheelchairs_first(queue: [Rider]) -> Bool {
  every behind in 0..queue.size {
    every ahead in 0..behind {
      queue[ahead].uses_wheelchair or not queue[behind].uses_wheelchair
    }
  }
}

// A rider joins at the back, but a wheelchair user goes ahead of everyone who is on foot.
pub spec fn joined_by(queue: [Rider], rider: Rider) -> [Rider] {
  if not rider.uses_wheelchair { return queue + [rider] }
  queue.filter(it => it.uses_wheelchair) + [rider] + queue.filter(it => not it.uses_wheelchair)
}

pub fn Platform.new() -> Platform { Platform {} }

pub fn Platform.join(edit self, rider: Rider) {
  claim @queue == joined_by(old @queue, rider)
  claim is_permutation(@queue, old @queue + [rider])
  claim identical(self, Platform { ..old self, queue: @queue })

  place = if rider.uses_wheelchair { @wheelchairs() } else { @queue.size }
  @queue.insert(place, rider)
}

pub fn Platform.wheelchairs(self) -> Int { @queue.count(rider => rider.uses_wheelchair) }

// Boards whom it can, and returns true if one of them uses a wheelchair.
pub fn Platform.load(edit self, edit cabin: Cabin, now: Int) -> Bool {
  spec room = seats - old cabin.riders.size
  spec boarders = first_in_line(old @queue, old cabin.reserved_for, room)
  claim cabin.riders == old cabin.riders + boarders
  claim @queue == passed_by(old @queue, old cabin.reserved_for, room)
  claim result == boarders.any(rider => rider.uses_wheelchair)
  claim @queue.size + cabin.riders.size == old @queue.size + old cabin.riders.size
  claim every rider in @queue { (old @queue).has(rider) }
  claim every rider in cabin.riders { (old cabin.riders).has(rider) or (old @queue).has(rider) }
  claim cabin.reserved_for == old cabin.reserved_for

  // Boarding neither drops anyone's wait from the morning's figures, nor counts it twice.
  claim @riders() == old @riders() and @total_wait(now) == old @total_wait(now)
  claim @worst_wait(now) == old @worst_wait(now)
  claim every wait: Int {
    @has_had_wait(wait, now) == (old self).has_had_wait(wait, now)
  }

  riders = cabin.board(edit @queue)
  @boarded += riders.size
  @past_waits += total_wait(riders, now)
  @longest_past_wait = max(@longest_past_wait, longest_wait(riders, now))
  riders.any(rider => rider.uses_wheelchair)
}

// The longest wait of anyone who is in the queue now.
pub fn Platform.longest_wait(self, now: Int) -> Int {
  claim is_longest_wait(result, @queue, now)

  longest_wait(@queue, now)
}

// The longest wait of the morning, whether or not it's over.
pub fn Platform.worst_wait(self, now: Int) -> Int {
  claim every wait: Int { (wait <= result) == @has_had_wait(wait, now) }

  max(@longest_past_wait, @longest_wait(now))
}

// Someone has waited at least this long here, whether or not they've boarded since.
pub spec fn Platform.has_had_wait(self, wait: Int, now: Int) -> Bool {
  wait <= max(@longest_past_wait, 0) or any rider in @queue { wait <= now - rider.joined }
}

// All of the morning's waits added up, whether or not they're over.
pub fn Platform.total_wait(self, now: Int) -> Int { @past_waits + total_wait(@queue, now) }

pub fn Platform.riders(self) -> Int { @boarded + @queue.size }

pub fn Platform.average_wait(self, now: Int) -> Int {
  if @riders() == 0 { 0 } else { @total_wait(now) / @riders() }
}

fn total_wait(riders: [Rider], now: Int) -> Int { riders.sum(rider => now - rider.joined) }

spec fn is_longest_wait(wait: Int, riders: [Rider], now: Int) -> Bool {
  wait >= 0
    and (every rider in riders { now - rider.joined <= wait })
    and (wait == 0 or any rider in riders { now - rider.joined == wait })
}

fn longest_wait(riders: [Rider], now: Int) -> Int {
  claim is_longest_wait(result, riders, now)

  var longest = 0
  for rider in riders { longest = max(longest, now - rider.joined) }
  longest
}
