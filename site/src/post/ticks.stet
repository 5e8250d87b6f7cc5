// What one tick may do to a trip, given the trip before and after. Only proofs use this. Each rule
// looks up the road and the countries in the network for itself, and takes none from the code.
import ../map/atlas { Atlas }
import ../map/network { Network }
import ../map/way { Way }
import ../rules/ids { TownId }
import ../rules/parcel { Piece, countries_on, is_a_step }
import ./trip { Trip, chore_ticks }

// Whatever has become of each trip did so by one lawful tick.
pub spec fn all_lawful(earlier: [Trip], later: [Trip], network: Network, tick: Int) -> Bool {
  every before in earlier {
    every after in later {
      after.id != before.id or is_lawful(before, after, network, tick)
    }
  }
}

// All the rules of a tick. A parcel that's let onto its road spends that tick on the road.
pub spec fn is_lawful(before: Trip, after: Trip, network: Network, tick: Int) -> Bool {
  opaque

  start = if after.stage is :crossing(_) { before.let_onto_road() } else { before }
  after.id == before.id
    and keeps_its_place(before, after)
    and is_sorted_by_its_outside(start, after, network, tick)
    and splits_only_what_wont_fit(start, after, network)
    and travels_fairly(start, after, network)
    and wrappers_follow(start, after, network, tick % chore_ticks == 0)
    and copies_keep_time(start, after, network, tick)
}

// Nothing is dropped or put back by a tick. A lost piece is copied just when that's due, by the
// town that it left, and the copy keeps its turn until it sets out.
pub spec fn copies_keep_time(before: Trip, after: Trip, network: Network, tick: Int) -> Bool {
  drops_nothing(before, after, before.town, network) and every index, piece in after.parcel.pieces {
    source_of(index, before, after) is some(was) and keeps_time(was, piece, tick)
  }
}

// No new event is a drop or takes one back, and any new copy is made by this town, in its own
// wrappers.
pub spec fn drops_nothing(before: Trip, after: Trip, sender: TownId, network: Network) -> Bool {
  every n in before.events.size..after.events.size {
    match after.events[n] {
      :dropped(_, _, _) | :put_back(_, _, _) => false
      :resent(_, _, town, countries) => town == sender and countries == network.countries_of(town)
      else => true
    }
  }
}

pub spec fn keeps_time(was: Piece, piece: Piece, tick: Int) -> Bool {
  match was.presence {
    :present => piece.presence == :present
    :lost(turn, _) => piece.presence
      == if turn.tick <= tick { :in_line(turn) } else { was.presence }
    :in_line(_) => piece.presence == was.presence or piece.presence == :present
  }
}

// A parcel that was in line is still whole, and is in the same place in that line or on that road.
pub spec fn keeps_its_place(before: Trip, after: Trip) -> Bool {
  if before.stage is :queuing(next) {
    after.parcel.is_whole()
      and after.town == before.town
      and after.queued_at == before.queued_at
      and (after.stage == :queuing(next) or after.stage == :crossing(next))
  }
}

// A town sends a parcel on only once it's wrapped for that town, and goes by the outermost address.
pub spec fn is_sorted_by_its_outside(
  before: Trip,
  after: Trip,
  network: Network,
  tick: Int,
) -> Bool {
  if before.stage == :in_town and after.stage != :in_town {
    label = after.wrapping().label()
    countries_on(after.parcel.pieces[0]) == network.countries_of(after.town) and match after.stage {
      :opening => label == after.town
      :queuing(next) => label != after.town
        and network.next_town(after.town, label) == next
        and after.queued_at == tick
      :stranded => label != after.town and network.next_town(after.town, label) is none
      else => false
    }
  }
}

// There's one more piece only if the tick ends with a split, and each split in it was needed.
pub spec fn splits_only_what_wont_fit(before: Trip, after: Trip, network: Network) -> Bool {
  (after.parcel.pieces.size <= before.parcel.pieces.size or cut_index(before, after) is not none)
    and every n in before.events.size..after.events.size {
      if after.events[n] is :split(index, cut) {
        was_needed(before, after, index, cut.thickness, cut.width, network)
      }
    }
}

// The piece is part way along a road, and its letters wouldn't fit that road inside the wrappers of
// the countries there. The event has that thickness and that road's width.
pub spec fn was_needed(
  before: Trip,
  after: Trip,
  index: Int,
  thickness: Int,
  width: Int,
  network: Network,
) -> Bool {
  before.stage is :crossing(next)
    and network.way(before.town, next) is some(way)
    and before.parcel.pieces.get(index) is some(was)
    and after.parcel.pieces.get(index) is some(front)
    and front.presence == :present
    and front.pace < way.paces
    and thickness == was.letters.size + 5 * way.countries_at(front.pace).size
    and thickness > way.width
    and width == way.width
}

// A parcel reaches the next town only when all its pieces have gone the length of the road.
pub spec fn travels_fairly(before: Trip, after: Trip, network: Network) -> Bool {
  :crossing(next) =
    before.stage else return after.town == before.town and after.stage is not :crossing(_)
  way = network.way(before.town, next) else return false
  if after.stage != before.stage {
    return after.stage == :in_town
      and after.town == next
      and every was in before.parcel.pieces { was.presence == :present and was.pace >= way.paces }
  }

  after.town == before.town and every index, piece in after.parcel.pieces {
    source_of(index, before, after) is some(was) and moves_fairly(was, piece, way)
  }
}

// A piece goes a pace at a time, and only if it fits the road and is wrapped for the countries
// there.
pub spec fn moves_fairly(was: Piece, piece: Piece, way: Way) -> Bool {
  if piece.pace == was.pace { return true }
  piece.pace == was.pace + 1
    and piece.presence == :present
    and was.pace < way.paces
    and countries_on(piece) == way.countries_at(was.pace)
    and was.letters.size + 5 * countries_on(piece).size <= way.width
}

// Wrappers change one at a time, and only toward those of the place where the piece is. A piece on
// a road follows at every tick, and a waiting one at least whenever `is_chore_tick`.
pub spec fn wrappers_follow(
  before: Trip,
  after: Trip,
  network: Network,
  is_chore_tick: Bool,
) -> Bool {
  every index, piece in after.parcel.pieces {
    source_of(index, before, after) is some(was)
      and follows(was, piece, before, network, is_chore_tick)
  }
}

pub spec fn follows(
  was: Piece,
  piece: Piece,
  trip: Trip,
  network: Network,
  is_chore_tick: Bool,
) -> Bool {
  is_unchanged = countries_on(piece) == countries_on(was)
  match trip.stage {
    :crossing(next) => {
      way = network.way(trip.town, next) else return false
      if piece.presence is :lost(_, _) { return is_unchanged }

      // A copy starts in its town's wrappers, and follows them while it's in line.
      if piece.presence is :in_line(_) {
        home = network.countries_of(trip.town)
        if was.presence is :lost(_, _) { return countries_on(piece) == home }
        return if is_chore_tick { is_a_step(was, piece, home) } else { is_unchanged }
      }

      if was.pace < way.paces { return is_a_step(was, piece, way.countries_at(was.pace)) }

      // A piece that has finished its road is in the town, whatever countries the road ends in.
      is_due = is_chore_tick and not trip.parcel.is_whole()
      if is_due { is_a_step(was, piece, network.countries_of(next)) } else { is_unchanged }
    }
    :queuing(_) => if is_chore_tick {
      is_a_step(was, piece, network.countries_of(trip.town))
    } else {
      is_unchanged
    }
    :in_town => is_unchanged or is_a_step(was, piece, network.countries_of(trip.town))
    :opening => is_unchanged or is_a_step(was, piece, [])
    :stranded | :delivered => is_unchanged
  }
}

// The piece that was cut in two at the end of this tick, if any was.
pub spec fn cut_index(before: Trip, after: Trip) -> Int? {
  if after.events.size <= before.events.size { return none }
  if after.events[after.events.size - 1] is :split(index, _) { index } else { none }
}

// What the piece that's now at this index was before the tick, or was cut from.
pub spec fn source_of(index: Int, before: Trip, after: Trip) -> Piece? {
  is_behind_cut = cut_index(before, after) is some(cut) and index > cut
  before.parcel.pieces.get(if is_behind_cut { index - 1 } else { index })
}

// This is about the road as it was drawn, and leaves the network out of it.
pub spec fn is_split_only_for_its_road(before: Trip, after: Trip, atlas: Atlas) -> Bool {
  if after.parcel.pieces.size > before.parcel.pieces.size {
    before.stage is :crossing(next)
      and after.events.last() is some(:split(_, cut))
      and cut.thickness > cut.width
      and any _, road in atlas.roads {
        road.joins(before.town, next) and road.gauge.width == cut.width
      }
  }
}

pub proof fn splits_are_for_drawn_roads(
  before: Trip,
  after: Trip,
  network: Network,
  tick: Int,
  atlas: Atlas,
) {
  require network.is_of(atlas), is_lawful(before, after, network, tick)

  claim is_split_only_for_its_road(before, after, atlas)

  unfold is_lawful(before, after, network, tick)
}

pub proof fn lawful_in_any_order(
  earlier: [Trip],
  later: [Trip],
  shuffled: [Trip],
  network: Network,
  tick: Int,
) {
  require all_lawful(earlier, later, network, tick), is_permutation(shuffled, later)

  claim all_lawful(earlier, shuffled, network, tick)
  claim every before in earlier {
    every after in shuffled { after.id != before.id or keeps_its_place(before, after) }
  }
}
