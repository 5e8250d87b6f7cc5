// What a change to the map may do to a trip, given the trip before and after. Only proofs use this.
import ../map/network { Network }
import ../rules/ids { CountryId, TownId }
import ../rules/parcel { countries_on }
import ./ticks
import ./trip { Trip }

// The trips are in the same order, each has changed lawfully, and it's bound for its town's heir.
pub spec fn all_adapted(
  earlier: [Trip],
  later: [Trip],
  former: Network,
  network: Network,
  heir: fn(TownId) -> TownId,
) -> Bool {
  later.size == earlier.size and every k, before in earlier {
    is_lawful(before, later[k], former, network)
      and later[k].wrapping().destination == heir(before.wrapping().destination)
      and (later[k].stage != :in_town or later[k].town == heir(before.town))
  }
}

pub spec fn is_lawful(before: Trip, after: Trip, former: Network, network: Network) -> Bool {
  after.id == before.id
    and splits_nothing(before, after)
    and ticks.drops_nothing(before, after, after.town, network)
    and keeps_leading_wrappers(before, after, network)
    and match before.stage {
      :crossing(next) if network.way(before.town, next) is not none => {
        stays_on_its_road(before, after, former, network)
      }
      :queuing(next) if network.way(before.town, next) is not none => {
        // It leaves the line only if the town would now send it by another road.
        countries = network.countries_of(before.town)
        label = outermost_label(countries, before.town, after.wrapping().destination, network)
        if network.next_town(before.town, label) == next {
          keeps_its_place(before, after)
        } else {
          is_sorted_afresh(after)
        }
      }
      :opening => keeps_its_place(before, after) or is_sorted_afresh(after)
      else => is_sorted_afresh(after)
    }
}

// If the leading piece was lost and is copied now, it has its town's wrappers instead.
pub spec fn keeps_leading_wrappers(before: Trip, after: Trip, network: Network) -> Bool {
  (was, piece) = (before.parcel.pieces[0], after.parcel.pieces[0])
  is_copied = was.presence is :lost(_, _) and piece.presence is not :lost(_, _)
  countries_on(piece)
    == if is_copied { network.countries_of(after.town) } else { countries_on(was) }
}

pub spec fn splits_nothing(before: Trip, after: Trip) -> Bool {
  after.parcel.pieces.size <= before.parcel.pieces.size
    and every n in before.events.size..after.events.size { after.events[n] is not :split(_, _) }
}

pub spec fn keeps_its_place(before: Trip, after: Trip) -> Bool {
  after.town == before.town and after.stage == before.stage and after.queued_at == before.queued_at
}

// No copy is still owed or in line.
pub spec fn is_sorted_afresh(after: Trip) -> Bool {
  after.stage == :in_town
    and after.parcel.is_whole()
    and after.parcel.pieces[0].presence == :present
}

// Each piece keeps its letters and wrappers, one that had finished the road still has, and a copy
// keeps its turn.
pub spec fn stays_on_its_road(
  before: Trip,
  after: Trip,
  former: Network,
  network: Network,
) -> Bool {
  keeps_its_place(before, after)
    and before.stage is :crossing(next)
    and former.way(before.town, next) is some(former_way)
    and network.way(before.town, next) is some(way)
    and after.parcel.pieces.size == before.parcel.pieces.size
    and every k, was in before.parcel.pieces {
      piece = after.parcel.pieces[k]
      piece.letters == was.letters
        and piece.presence == was.presence
        and countries_on(piece) == countries_on(was)
        and piece.pace == if was.pace >= former_way.paces { way.paces } else { was.pace }
    }
}

// The address that shows on a parcel that this town has wrapped for these countries.
pub spec fn outermost_label(
  countries: [CountryId],
  town: TownId,
  destination: TownId,
  network: Network,
) -> TownId {
  country = countries.last() else return destination
  network.label_for(
    country,
    town,
    outermost_label(countries[..countries.size - 1], town, destination, network),
  )
}
