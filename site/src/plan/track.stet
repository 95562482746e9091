// The keyframes of one sitter or one lamp.
import ./ticks { Tick, last_tick }

pub data Keyframe<T> { at: Tick, value: T }

// There's always a key, they're in order, and no two share a moment.
pub data Track<T> { keys: List<Keyframe<T>> }
  where keys.size > 0 and every i in 1..keys.size { keys[i - 1].at < keys[i].at }

pub fn Track.new<T>(at: Tick, take value: T) -> Track<T> {
  Track { keys: [Keyframe { at, value }] }
}

// A key is in force from its own moment until the next key's.
pub spec fn Track.is_in_force(self, index: Int, tick: Int) -> Bool {
  0 <= index < @keys.size
    and @keys[index].at <= tick
    and (index + 1 == @keys.size or tick < @keys[index + 1].at)
}

// The position of the latest key that has been reached, or none before the first.
pub fn Track.reached(self, tick: Int) -> Size? {
  claim (result is none) == (tick < @keys[0].at)
  claim every index in 0..@keys.size { (result == index) == @is_in_force(index, tick) }

  @keys.find_last_where(key => key.at <= tick)
}

// Adds a key, or replaces the one at that moment, and returns its position.
pub fn Track.set(edit self, at: Tick, take value: T) -> ignorable Int {
  claim 0 <= result < @keys.size and @keys[result].at == at
  claim @keys[0].at == min(old @keys[0].at, at) and @end() == max(old @end(), at)
  claim identical(@last(), if at >= old @end() { value } else { old @last() })

  index = @keys.find_where(key => key.at >= at) else @keys.size
  if index < @keys.size and @keys[index].at == at {
    @keys[index].value = value
  } else {
    @keys.insert(index, Keyframe { at, value })
  }

  index
}

// Moves a key as near to a moment as it can get without passing its neighbors.
pub fn Track.retime(edit self, index: Int, wanted: Tick) {
  require 0 <= index < @keys.size

  earliest = if index > 0 { @keys[index - 1].at + 1 } else { 0 }
  latest = if index + 1 < @keys.size { @keys[index + 1].at - 1 } else { last_tick }
  @keys[index].at = wanted.clamp(earliest, latest)
}

// Removes a key, unless it's the only one.
pub fn Track.remove(edit self, index: Int) {
  require 0 <= index < @keys.size

  if @keys.size > 1 { _ = @keys.remove(index) }
}

pub fn Track.end(self) -> Tick { @keys[@keys.size - 1].at }

pub spec fn Track.last<T>(self) -> T { @keys[@keys.size - 1].value }

pub fn Track.value(self, index: Int) -> edit T { @keys[index].value }
