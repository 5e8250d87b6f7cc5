// What one tick may do to a trip, given the trip before and after. Only proofs use this. Each rule
// looks up the road and the countries in the network for itself, and takes none from the code.
import ../map/network { Network }
import ../map/way { Way }
import ../rules/parcel { Piece, countries_on }
import ./trip { Trip }

pub spec fn is_lawful(before: Trip, after: Trip, network: Network) -> Bool {
  splits_only_what_wont_fit(before, after, network) and travels_fairly(before, after, network)
}

// There's one more piece only if the tick ends with a split, and each split in it was needed.
pub spec fn splits_only_what_wont_fit(before: Trip, after: Trip, network: Network) -> Bool {
  (after.parcel.pieces.size <= before.parcel.pieces.size or cut_index(before, after) is not none)
    and every n in before.events.size..after.events.size {
      if after.events[n] is :split(index, thickness, width) {
        was_needed(before, after, index, thickness, width, network)
      }
    }
}

// The piece is part way along a road, and its letters wouldn't fit that road inside the wrappers of
// the countries there. The event has that thickness and that road's width.
pub spec fn was_needed(
  before: Trip,
  after: Trip,
  index: Int,
  thickness: Int,
  width: Int,
  network: Network,
) -> Bool {
  before.stage is :crossing(next)
    and network.way(before.town, next) is some(way)
    and before.parcel.pieces.get(index) is some(was)
    and after.parcel.pieces.get(index) is some(front)
    and front.pace < way.paces
    and thickness == was.letters.size + 5 * way.countries_at(front.pace).size
    and thickness > way.width
    and width == way.width
}

// A parcel reaches the next town only when all its pieces have gone the length of the road.
pub spec fn travels_fairly(before: Trip, after: Trip, network: Network) -> Bool {
  :crossing(next) =
    before.stage else return after.town == before.town and after.stage is not :crossing(_)
  way = network.way(before.town, next) else return false
  if after.stage != before.stage {
    return after.stage == :in_town
      and after.town == next
      and every was in before.parcel.pieces { was.pace >= way.paces }
  }

  after.town == before.town and every index, piece in after.parcel.pieces {
    source_of(index, before, after) is some(was) and moves_fairly(was, piece, way)
  }
}

// A piece goes a pace at a time, and only if it fits the road and is wrapped for the countries
// there.
pub spec fn moves_fairly(was: Piece, piece: Piece, way: Way) -> Bool {
  if piece.pace == was.pace { return true }
  piece.pace == was.pace + 1
    and was.pace < way.paces
    and countries_on(piece) == way.countries_at(was.pace)
    and was.letters.size + 5 * countries_on(piece).size <= way.width
}

// The piece that was cut in two at the end of this tick, if any was.
pub spec fn cut_index(before: Trip, after: Trip) -> Int? {
  if after.events.size <= before.events.size { return none }
  if after.events[after.events.size - 1] is :split(index, _, _) { index } else { none }
}

// What the piece that's now at this index was before the tick, or was cut from.
pub spec fn source_of(index: Int, before: Trip, after: Trip) -> Piece? {
  is_behind_cut = cut_index(before, after) is some(cut) and index > cut
  before.parcel.pieces.get(if is_behind_cut { index - 1 } else { index })
}
