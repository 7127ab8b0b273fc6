// The terms that the claims about the machine file use. They say that the needle stays in the hoop,
// and that its stitches keep their distance. Lengths are in tenths of a millimetre.
import ./hoop { HoopSize }
import ./place { Place }

// The code doesn't use these, so a slip in its own numbers can't change the claims too.
pub const least_stitch = 3   // No stitch that moves is under this, whatever the setting.
pub const lock_stitches = 4  // A lock goes out and back, twice.

// It's in the box that has these two opposite corners.
pub spec fn is_between(place: Place, a: Place, b: Place) -> Bool {
  min(a.x, b.x) <= place.x <= max(a.x, b.x) and min(a.y, b.y) <= place.y <= max(a.y, b.y)
}

pub spec fn is_in_hoop(place: Place, centre: Place, size: HoopSize) -> Bool {
  -5 * size.width <= place.x - centre.x <= 5 * size.width
    and -5 * size.height <= place.y - centre.y <= 5 * size.height
}

// Each of the places is in the box of two of the others, so it's in any hoop that they're in.
pub spec fn are_among(places: [Place], others: [Place]) -> Bool {
  every place in places {
    any a in others {
      any b in others { is_between(place, a, b) }
    }
  }
}

pub spec fn are_apart(from: Place, to: Place, distance: Int) -> Bool {
  (to.x - from.x) * (to.x - from.x) + (to.y - from.y) * (to.y - from.y) >= distance * distance
}

// Each of the places is at least `distance` from the one before it.
pub spec fn are_spaced(places: [Place], distance: Int) -> Bool {
  every at in 1..places.size { are_apart(places[at - 1], places[at], distance) }
}
