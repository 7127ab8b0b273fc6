// The terms that the claims about the machine file use. Lengths are in tenths of a millimetre, and
// the numbers are the ticket's own.
import ./hoop { HoopSize }
import ./place { Place }

// It's in the box that has these two opposite corners.
pub spec fn is_between(place: Place, a: Place, b: Place) -> Bool {
  min(a.x, b.x) <= place.x <= max(a.x, b.x) and min(a.y, b.y) <= place.y <= max(a.y, b.y)
}

pub spec fn is_in_hoop(place: Place, centre: Place, size: HoopSize) -> Bool {
  -5 * size.width <= place.x - centre.x <= 5 * size.width
    and -5 * size.height <= place.y - centre.y <= 5 * size.height
}

// Each of the places is in the box of two of the others, so it's in any hoop that they're in.
pub spec fn are_among(places: [Place], others: [Place]) -> Bool {
  every place in places {
    any a in others {
      any b in others { is_between(place, a, b) }
    }
  }
}

pub spec fn is_long_enough(from: Place, to: Place) -> Bool {
  (to.x - from.x) * (to.x - from.x) + (to.y - from.y) * (to.y - from.y) >= 3 * 3
}

pub spec fn has_no_short_stitch(places: [Place]) -> Bool {
  every at in 1..places.size { is_long_enough(places[at - 1], places[at]) }
}

pub spec fn are_apart(from: Place, to: Place, shortest: Int) -> Bool {
  (to.x - from.x) * (to.x - from.x) + (to.y - from.y) * (to.y - from.y) >= shortest * shortest
}

// Each of the places is at least `shortest` from the one before it.
pub spec fn are_spaced(places: [Place], shortest: Int) -> Bool {
  every at in 1..places.size { are_apart(places[at - 1], places[at], shortest) }
}
