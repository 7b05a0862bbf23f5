// What a log's entries should come to. Only claims use this, so it says each rule in the plainest
// way, and calls none of the code that replays a log.

import ./deposit { Kind }
import ./entry { Event }

// What should be left in a vessel after this event, if it held `mass` milligrams of one kind.
pub spec fn mass_after_event(event: Event, name: Text, kind: Kind, mass: Int) -> Int {
  match event {
    :day(day) => mass + day.share(name, kind)
    :clean(cleaning) => if cleaning.vessels.has(name) { cleaning.leaves(kind, mass) } else { mass }
    :swap(swapped) => if name == swapped { 0 } else { mass }
  }
}

// Whether a train with these vessels has every one that the event names.
pub spec fn names_only(event: Event, names: [Text]) -> Bool {
  match event {
    :day(day) => every name, _ in day.flows { names.has(name) }
    :clean(cleaning) => every name in cleaning.vessels { names.has(name) }
    :swap(name) => names.has(name)
  }
}

// Whether the event's numbers fit in an Int, in a train that holds `total` milligrams of one kind.
pub spec fn fits(event: Event, kind: Kind, total: Int) -> Bool {
  if event is :day(day) {
    day.can_be_counted() and total + day.estimate(kind) <= Int.max_value()
  } else {
    true
  }
}

// Whether each of the `added` vessels is new to a train that has `names`, and is added just once.
pub spec fn are_new(added: [Text], names: [Text]) -> Bool {
  every at, name in added { not names.has(name) and not added[..at].has(name) }
}
