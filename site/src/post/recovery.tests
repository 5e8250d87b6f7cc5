// Pieces are dropped and put back at random, on crowded maps that are changed at random.
import random { Rng }
import ../map/atlas { Atlas }
import ../map/samples { Valley, drawn_map }
import ../rules/ids { TownId }
import ../rules/parcel { Parcel, Piece }
import ./rejoining { expect_reverse_order }
import ./report { Report }
import ./service { Service, crowd, redraw_at_random }
import ./trip { Stage, Trip, TripId }

// A piece as an onlooker sees it, who counts letters and looks at no event. No letter comes twice
// in the crowd's message, so they tell the pieces apart.
data Seen { trip: TripId, road: (TownId, TownId), piece: Piece, has_finished: Bool }

fn Seen.name(self) -> (TripId, u8) { (@trip, @piece.letters[0]) }

fn Seen.is_moving(self) -> Bool { @piece.presence == :present and not @has_finished }

// Every piece of the parcels that have set out.
fn pieces_in(service: Service) -> List<Seen> {
  service.traffic.trips.flat_map(trip => {
    :crossing(next) = trip.stage else return List<Seen>()
    way = service.network.way(trip.town, next) else panic("its road should be open")
    trip.parcel.pieces.map(piece => Seen {
      trip: trip.id,
      road: (trip.town, next),
      piece,
      has_finished: piece.pace >= way.paces,
    })
  })
}

fn numbers_of(letters: [u8]) -> Text {
  places = letters.filter_map(letter => "MARIGOLD".find(letter)).map(place => place + 1)
  if places is [only] { "{only}" } else { "{places[0]}–{places[places.size - 1]}" }
}

// `drops` has each piece that was dropped and not put back, in order.
data Storm {
  service: Service,
  rng: Rng,
  earlier: List<Atlas> = [],
  ended: List<Trip> = [],
  drops: List<Seen> = [],
  puts_back: Bool = true,
}

fn Storm.new(seed: u32) -> Storm {
  var rng = random.new(seed)
  var service = Service(if rng.chance(0.5) { Valley(:tunnel).atlas } else { drawn_map(edit rng) })
  crowd(edit service, edit rng)
  Storm { service, rng }
}

fn Storm.drop_any(edit self) {
  seen = @rng.choice(pieces_in(@service)) else return
  trip =
    @service.traffic.trips.first_where(other => other.id == seen.trip) else panic("it was seen")
  index = trip.parcel.pieces.find(seen.piece) else panic("it was seen")
  expect @service.drop_piece(seen.trip, index) == seen.is_moving()
  if seen.is_moving() { @drops.push(seen) }
}

// Only the latest drop that's still lost comes back, and an empty road always has room for it.
fn Storm.put_back(edit self) {
  before = pieces_in(@service)
  lost = before.filter(seen => seen.piece.presence is :lost(_, _)).map(seen => seen.name())
  k = @drops.find_last_where(seen => lost.has(seen.name())) else {
    expect @service.put_back() is none
    return
  }

  was = copy @drops[k]
  id = @service.put_back() else {
    roads = [was.road, (was.road.1, was.road.0)]
    expect before.any(seen => seen.is_moving() and roads.has(seen.road))
    expect pieces_in(@service) == before
    return
  }

  [back] = pieces_in(@service).filter(seen => not before.has(seen)) else panic("just one returns")
  expect id == was.trip and back.name() == was.name() and back.road == was.road
  expect back.piece.presence == :present and back.piece.pace == was.piece.pace
  expect back.piece.letters == was.piece.letters
  expect back.piece.wrapping.countries() == was.piece.wrapping.countries()
  _ = @drops.remove(k)
}

// Does one thing: mostly a tick, and otherwise a few drops at once, a putting back or a change to
// the map.
fn Storm.blow(edit self) {
  match @rng.below(200) {
    0 => redraw_at_random(edit @service, edit @earlier, edit @rng)
    1..=4 => for _ in 0..=@rng.below(3) { @drop_any() }
    5..=8 if @puts_back => @put_back()
    else => @ended.append(@service.step())
  }
}

// The pieces that a story says were dropped, less those that it says were put back.
fn standing_drops(story: [Text]) -> List<Text> {
  var pieces = List<Text>()
  for line in story {
    if line.cut_text(" was dropped") is (piece, some(_)) { pieces.push(piece) }
    if line.cut_text(" was put back") is (piece, some(_)) { expect pieces.pop() == piece }
  }

  pieces
}

test "each drop that stands brings one copy, and once the drops stop, all with a route arrive" (
  seed: u32,
) {
  set_time_limit(5m)
  var storm = Storm(seed)
  for _ in 0..1000 { storm.blow() }

  Storm { drops, .. } = copy storm
  edit service = storm.service
  var ended = copy storm.ended
  while service.traffic.trips.any(trip => trip.stage != :stranded) {
    ended.append(service.step())
    expect service.traffic.tick < 30_000
  }

  expect (ended + service.traffic.trips).map(trip => Int(trip.id)).sorted()
    == [0, 1, 2, 3, 4, 5, 6, 7]
  for trip in service.traffic.trips {
    expect service.network.route(trip.town, trip.wrapping().destination).is_empty()
  }

  for trip in ended {
    expect trip.events.last() == :delivered(trip.wrapping().destination, "MARIGOLD".bytes)
  }

  for trip in ended + service.traffic.trips {
    expect_reverse_order(trip)
    lost = drops
      .filter(seen => seen.trip == trip.id)
      .map(seen => "“{seen.piece.letters.utf8_lossy()}” ({numbers_of(seen.piece.letters)})")
    story = Report(trip, service).story.reversed()
    expect standing_drops(story) == lost
    expect story.filter_map(line => line.cut_text(" sent ").1.map(rest => Text(rest)))
      == lost.map(piece => "{piece} again.")
  }
}

test "with drops, a road is used one way at a time, and nothing on it catches up with another" (
  seed: u32,
) {
  set_time_limit(5m)
  var storm = Storm(seed)
  for _ in 0..1000 {
    storm.blow()
    moving = pieces_in(storm.service).filter(seen => seen.is_moving())
    for k, one in moving {
      for other in moving[..k] {
        expect other.road != (one.road.1, one.road.0)
        if other.road != one.road { continue }

        // Only pieces that were cut from one are ever closer than two beads in a tunnel.
        gap = (one.piece.pace - other.piece.pace).abs()
        expect gap >= 23 or (one.trip == other.trip and other.piece.pace >= one.piece.pace)
      }
    }
  }
}

// Parcels and copies that are waiting, with their roads. A parcel goes by its first letter.
fn waiters_in(service: Service) -> List<((TripId, u8), (TownId, TownId))> {
  parcels = service.traffic.trips.filter_map(trip => {
    :queuing(next) = trip.stage else return none
    ((trip.id, trip.parcel.message[0]), (trip.town, next))
  })

  parcels + pieces_in(service)
    .filter(seen => seen.piece.presence is :in_line(_))
    .map(seen => (seen.name(), seen.road))
}

test "parcels and copies share a line, which is served in the order that they joined it" (
  seed: u32,
) {
  set_time_limit(5m)
  var storm = Storm(seed), joined = Map<((TripId, u8), (TownId, TownId)), Int>()
  for moment in 0..1000 {
    storm.blow()
    waiters = waiters_in(storm.service)
    for waiter, since in joined {
      if waiters.has(waiter) { continue }
      if pieces_in(storm.service).any(seen => (seen.name(), seen.road) == waiter) {
        expect not joined.any((other, earlier) => other.1 == waiter.1 and earlier < since)
      }
    }

    joined = Map.of(waiters, waiter => (waiter, joined.get(waiter) else moment))
  }
}

test "a rejoining tells the order in which an onlooker saw the pieces finish" (seed: u32) {
  set_time_limit(5m)
  var storm = Storm(seed), finishers = List<Seen>()
  for _ in 0..1500 {
    storm.blow()
    pieces = pieces_in(storm.service)
    for trip in storm.service.traffic.trips {
      if trip.stage is :crossing(_) { continue }
      order = finishers.filter(seen => seen.trip == trip.id)
      finishers.retain(seen => seen.trip != trip.id)

      // Pieces that went back have no order.
      some(:rejoined(_, _, [_, ..])) = trip.events.last() else continue
      if order.is_empty() { continue }
      is_in_order = order.flat_map(seen => seen.piece.letters) == "MARIGOLD".bytes
      numbers = order.map(seen => numbers_of(seen.piece.letters)).join(", ")
      ending = if is_in_order { "." } else { ", after arriving as {numbers}." }
      expect Report(trip, storm.service).story[0]
        == "{order.size} pieces rejoined in {storm.service.atlas.towns[order[0].road.1].name}{ending}"
    }

    finishers += pieces.filter(
      seen => seen.has_finished and not finishers.any(known => known.name() == seen.name())
    )
  }
}

// All that can be seen of the parcels, but for their stories.
fn all_but_stories(trips: [Trip]) -> List<(TripId, TownId, Stage, Int, Parcel)> {
  trips.map(trip => (trip.id, trip.town, trip.stage, trip.queued_at, trip.parcel))
}

test "if pieces are dropped and all put back while paused, every parcel goes on as if untouched" (
  seed: u32,
) {
  set_time_limit(5m)
  var storm = Storm(seed)
  for _ in 0..6 {
    for _ in 0..storm.rng.below(200) { storm.blow() }

    var untouched = copy storm.service
    standing = storm.drops.size
    for _ in 0..storm.rng.below(12) { storm.drop_any() }
    for _ in standing..storm.drops.size { storm.put_back() }

    expect storm.drops.size == standing
    for _ in 0..100 {
      expect all_but_stories(storm.service.traffic.trips)
        == all_but_stories(untouched.traffic.trips)
      expect all_but_stories(storm.service.step()) == all_but_stories(untouched.step())
    }
  }
}

// Sums up where every piece is and what it wears, at each moment of a storm.
fn fingerprint(seed: u32) -> Int {
  var storm = Storm { ..Storm(seed), puts_back: false }, sum = 0
  for _ in 0..2000 {
    storm.blow()
    for seen in pieces_in(storm.service) {
      for part in [Int(seen.trip), Int(seen.road.0), seen.piece.pace, seen.piece.thickness()] {
        sum = (sum * 31 + part) % 1_000_000_007
      }
    }
  }

  sum
}

// These were recorded before pieces could be put back.
test "with nothing put back, drops and copies keep the very same time as they always have" {
  set_time_limit(2m)
  expect [u32(1), 2, 3].map(fingerprint) == [110074207, 790678807, 697276593]
}
