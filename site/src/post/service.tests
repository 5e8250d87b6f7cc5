import random { Rng }
import shading { Vec2, vec2 }
import ../map/atlas { Road }
import ../map/kinds { Gauge }
import ../map/outline { Outline }
import ../map/samples { Valley, drawn_map, tied_routes }
import ../rules/ids { CountryId }
import ../world { ticks_per_second }

fn run(edit service: Service, ticks: Int) -> ignorable List<Trip> {
  var ended = List<Trip>()
  for _ in 0..ticks { ended.append(service.step()) }

  ended
}

// A parcel from the middle of the valley to its east end, just after it has been cut in three.
fn in_pieces(valley: Valley) -> Service {
  var service = Service(valley.atlas)
  service.send("HELLO", valley.towns[2], valley.towns[4])
  while service.traffic.trips[0].parcel.pieces.size < 3 { service.step() }

  service
}

test "pieces whose road is erased go back, and wait until there's a road again" {
  valley = Valley(:tunnel)
  var service = in_pieces(valley), cut = copy valley.atlas
  cut.remove_road(cut.roads.keys()[2])
  service.redraw(cut)
  expect run(edit service, 1000).is_empty()
  expect service.traffic.trips[0].stage == :stranded and service.traffic.trips[0].parcel.is_whole()

  service.redraw(valley.atlas)
  expect run(edit service, 1000)[0].events.last() == :delivered(valley.towns[4], "HELLO".bytes)
}

test "a parcel for a town that's erased is delivered to the nearest" {
  valley = Valley(:tunnel)
  var service = in_pieces(valley), smaller = copy valley.atlas
  smaller.remove_town(valley.towns[4])
  service.redraw(smaller)
  expect run(edit service, 1000)[0].events.last() == :delivered(valley.towns[3], "HELLO".bytes)
}

fn somewhere(edit rng: Rng) -> Vec2 {
  vec2(F32(rng.between(-700, 700)), F32(rng.between(-300, 300)))
}

fn meddle(edit atlas: Atlas, edit rng: Rng) {
  [town, other] = rng.sample(atlas.towns.keys() + atlas.towns.keys(), 2) else return
  match rng.below(10) {
    0 => atlas.add_town(somewhere(edit rng))
    1 => atlas.move_town(town, somewhere(edit rng))
    2 => atlas.remove_town(town)
    3 => if rng.choice(atlas.roads.keys()) is some(id) { atlas.remove_road(id) }
    4 => if rng.choice(atlas.countries.keys()) is some(id) { atlas.remove_country(id) }
    5 | 6 => atlas.add_country(Outline.around(atlas.towns[town].at, F32(rng.between(40, 400))))
    else => atlas.add_road(Road { from: town, to: other, gauge: Gauge.all[rng.below(4)] })
  }
}

test "however the map is changed, every parcel arrives intact or has no route" (seed: u32) {
  var rng = random.new(seed), ended = List<Trip>(), addressees = List<TownId>()
  var service = Service(each(Valley(:tunnel).atlas, drawn_map(edit rng)))
  for number in 0..8 {
    towns = service.atlas.towns.keys()
    (from, to) = (towns[rng.below(towns.size)], towns[rng.below(towns.size)])
    service.send("PARCEL {number}", from, to)
    addressees.push(to)
    ended.append(run(edit service, rng.below(200)))

    var atlas = copy service.atlas
    meddle(edit atlas, edit rng) catch _ { continue }
    service.redraw(atlas)
  }

  while service.traffic.trips.any(trip => trip.stage != :stranded) {
    ended.append(service.step())
    expect service.traffic.tick < 30_000
  }

  numbers = (ended + service.traffic.trips).map(trip => Int(trip.id))
  expect numbers.sorted() == [0, 1, 2, 3, 4, 5, 6, 7]
  for trip in ended {
    addressee = addressees[Int(trip.id)]
    if service.atlas.towns.has(addressee) { expect trip.town == addressee }
    expect trip.events.last()
      == :delivered(trip.wrapping().destination, "PARCEL {Int(trip.id)}".bytes)
  }

  for trip in service.traffic.trips {
    expect service.network.route(trip.town, trip.wrapping().destination).is_empty()
  }
}

// Sends more long messages than the roads can take, so that parcels and pieces have to wait.
pub fn crowd(edit service: Service, edit rng: Rng) {
  towns = service.atlas.towns.keys()
  while service.traffic.trips.size < 8 {
    service.send("MARIGOLD", towns[rng.below(towns.size)], towns[rng.below(towns.size)])
  }
}

// Drags a town a little, goes back to an earlier map as Undo does, or makes any other change.
pub fn redraw_at_random(edit service: Service, edit earlier: List<Atlas>, edit rng: Rng) {
  var atlas = copy service.atlas
  earlier.push(atlas)
  town = atlas.towns.keys()[rng.below(atlas.towns.size)]
  nearby = atlas.towns[town].at + somewhere(edit rng) * vec2(0.2, 0.8)
  match rng.below(6) {
    0 | 1 => atlas.move_town(town, nearby) catch _ { return }
    2 => atlas = earlier[rng.below(earlier.size)]
    else => meddle(edit atlas, edit rng) catch _ { return }
  }

  service.redraw(atlas)
}

data Waiter { town: TownId, worn: List<CountryId> }

// Every piece that stands in a town for any reason, unless its receiver is unwrapping it.
fn waiters_in(service: Service) -> Map<(TripId, Int), Waiter> {
  var waiters = Map<(TripId, Int), Waiter>()
  for trip in service.traffic.trips {
    if trip.stage == :opening { continue }
    for index, piece in trip.parcel.pieces {
      var town = trip.town
      if trip.stage is :crossing(next) and service.network.way(trip.town, next) is some(way) {
        if piece.pace < way.paces { continue }
        town = next
      }

      worn = piece.wrapping.layers.map(layer => layer.country)
      waiters[(trip.id, index)] = Waiter { town, worn }
    }
  }

  waiters
}

// How many wrappers have to come off or go on, if only the outermost can be touched.
fn changes_needed(worn: [CountryId], wanted: [CountryId]) -> Int {
  var kept = min(worn.size, wanted.size)
  while worn[..kept] != wanted[..kept] { kept -= 1 }

  worn.size + wanted.size - 2 * kept
}

test "however the map is changed, a wrongly wrapped waiter mends one wrapper each second or sooner" (
  seed: u32,
) {
  var rng = random.new(seed), earlier = List<Atlas>(), ticks_wrong = Map<(TripId, Int), Int>()
  var service = Service(each(Valley(Gauge.all[rng.below(4)]).atlas, drawn_map(edit rng)))
  for _ in 0..10 {
    crowd(edit service, edit rng)
    redraw_at_random(edit service, edit earlier, edit rng)
    atlas = copy service.atlas
    wanted = Map.of(atlas.towns.keys(), town => (town, atlas.countries_at(atlas.towns[town].at)))

    var waiters = waiters_in(service)
    for _ in 0..rng.below(200) {
      service.step()
      for key, before in replace(edit waiters, waiters_in(service)) {
        after = waiters.get(key) else {
          ticks_wrong[key] = 0
          continue
        }

        needed = changes_needed(before.worn, wanted[before.town])
        is_unchanged = after.worn == before.worn
        expect is_unchanged or changes_needed(after.worn, wanted[after.town]) == needed - 1

        edit ticks = ticks_wrong.get_or_insert(key, 0)
        ticks = if is_unchanged and needed > 0 { ticks + 1 } else { 0 }
        expect ticks < ticks_per_second
      }
    }
  }
}

// For each parcel that has set out, the letters of those pieces that have finished the road.
fn arrivals_in(service: Service) -> Map<TripId, List<List<u8>>> {
  var arrivals = Map<TripId, List<List<u8>>>()
  for trip in service.traffic.trips {
    if trip.stage is :crossing(next) and service.network.way(trip.town, next) is some(way) {
      finished = trip.parcel.pieces.filter(piece => piece.pace >= way.paces)
      arrivals[trip.id] = finished.map(piece => piece.letters)
    }
  }

  arrivals
}

test "however the map is changed, a piece that has finished its road stays there uncut" (
  seed: u32,
) {
  var rng = random.new(seed), earlier = List<Atlas>()
  var service = Service(each(Valley(:tunnel).atlas, drawn_map(edit rng)))
  crowd(edit service, edit rng)
  for _ in 0..1000 {
    before = arrivals_in(service)
    if rng.below(50) == 0 {
      redraw_at_random(edit service, edit earlier, edit rng)
    } else {
      service.step()
    }

    for id, pieces in arrivals_in(service) {
      known = before.get(id) else continue
      expect pieces.size >= known.size and pieces[..known.size] == known
    }
  }
}

test "however the map is changed, a parcel that has been read is addressed onward" (seed: u32) {
  var rng = random.new(seed), earlier = List<Atlas>()
  var service = Service(each(Valley(:lane).atlas, drawn_map(edit rng)))
  for _ in 0..10 {
    crowd(edit service, edit rng)
    run(edit service, rng.below(200))
    redraw_at_random(edit service, edit earlier, edit rng)
    for trip in service.traffic.trips {
      :queuing(next) | :crossing(next) = trip.stage else continue
      var beneath = trip.wrapping().destination
      for layer in trip.wrapping().layers {
        expect service.network.route(next, beneath).has(layer.label) or layer.label == beneath
        beneath = layer.label
      }
    }
  }
}

test "however the map is changed, a parcel that needs the same road keeps its place" (seed: u32) {
  var rng = random.new(seed), earlier = List<Atlas>()
  var service = Service(each(Valley(:lane).atlas, tied_routes(), drawn_map(edit rng)))
  for _ in 0..6 {
    crowd(edit service, edit rng)
    run(edit service, rng.below(200))
    in_line = service.traffic.trips.filter(trip => trip.stage is :queuing(_))
    redraw_at_random(edit service, edit earlier, edit rng)
    for _ in 0..2 * ticks_per_second {
      service.step()
      for before in in_line {
        trip = service.traffic.trips.first_where(other => other.id == before.id) else continue
        if trip.town == before.town and trip.stage == before.stage {
          expect trip.queued_at == before.queued_at
        }
      }
    }
  }
}

test "however the map is changed, no road is used in both directions at once" (seed: u32) {
  var rng = random.new(seed), earlier = List<Atlas>()
  var service = Service(drawn_map(edit rng))
  for _ in 0..8 {
    crowd(edit service, edit rng)
    redraw_at_random(edit service, edit earlier, edit rng)
    for _ in 0..rng.below(300) {
      var in_use = Set<(TownId, TownId)>()
      for trip in service.traffic.trips {
        :crossing(next) = trip.stage else continue
        way = service.network.way(trip.town, next) else panic("its road should be open")
        if trip.parcel.pieces.any(piece => piece.pace < way.paces) { in_use.add((trip.town, next)) }
      }

      for (from, to) in in_use { expect not in_use.has((to, from)) }
      service.step()
    }
  }
}
