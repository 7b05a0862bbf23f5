part of entry

// What an operator counts on when a day's flows come from these words after `shared`.
pub proof fn sharing_is_fair(words: [Str], day: Day) {
  require says_shared(words, day.flows)

  // No liter is lost or made up, so the day's estimate is that of the meter's reading.
  claim CubicMeters.read(words[0]) is some(reading) and day.liters() == reading.units

  // No vessel gets over a liter more than another.
  claim every _, one in day.flows {
    every _, other in day.flows { one.units <= other.units + 1 }
  }

  // A vessel that isn't named isn't fed, and gains nothing.
  claim every name: Text {
    words[1..].has(name)
      or (not day.flows.has(name) and every kind: Kind { day.share(name, kind) == 0 })
  }

  if CubicMeters.read(words[0]) is some(reading) {
    (least, left_over) = (reading.units / day.flows.size, reading.units % day.flows.size)
    parts_add_up(day.flows, least, left_over, day.flows.size)
  }
}

// The sum of the first `count` flows, when the first `left_over` of them have one more liter.
proof fn parts_add_up(flows: Map<Text, Flow>, least: Int, left_over: Int, count: Int) {
  require 0 <= count <= flows.size, left_over >= 0
  require every at, entry in flows.entry_list() {
    entry.value.units == least + if at < left_over { 1 } else { 0 }
  }

  decreases count
  claim flows.entry_list()[..count].sum(entry => entry.value.units)
    == count * least + min(count, left_over)

  if count > 0 { parts_add_up(flows, least, left_over, count - 1) }
}
