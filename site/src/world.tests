import math { tau }
import shading { Vec2, direction, vec2 }
import ./map/kinds { Gauge }
import ./map/presets { Preset }
import ./map/samples { Valley, fullest_map }
import ./post/dropping { tunnel_map }
import ./post/report { Report }

test "a tap follows the bead under it, and the spotlight moves on some time after its delivery" {
  var world = World(Preset.two_empires.atlas(), 3)
  id = world.service.traffic.trips[10].id
  expect world.followed()?.id != id
  world.follow_bead_at(world.flock.strands[id].beads[0].at)
  while world.flock.strands.has(id) {
    world.step(3)
    expect world.followed()?.id == id
  }

  expect world.followed()?.stage == :delivered
  for _ in 0..20 * ticks_per_second { world.step(3) }
  expect world.followed() is some(next) and next.id != id
}

// Undo does this when it goes back past the loading of a map.
test "parcels survive the whole map being swapped for another" {
  var world = World(each(Preset.two_empires, Preset.onion).atlas(), 5)
  other = each(Preset.two_empires, Preset.long_road, Preset.onion, Preset.blank)
  world.redraw(other.atlas(ids_above: each(0, world.service.atlas.last_id)))
  for trip in world.service.traffic.trips {
    expect world.flock.strands[trip.id].beads.size == Report(trip, world.service).pieces.size
  }

  while not world.service.traffic.trips.is_empty() {
    world.step(0)
    expect world.service.traffic.tick < 20_000
  }
}

fn run(edit world: World, ticks: Int) {
  for _ in 0..ticks { world.step(0) }
}

fn send_east(edit world: World, text: Message) -> TripId {
  towns = world.service.atlas.towns.keys()
  world.send_and_follow(text, towns[0], towns[1])
  world.followed()?.id else panic("it has just been sent")
}

// A square is drawn with a rim of 4, and a small one reaches 54.
test "a press goes to a town whose square or rim it's on, however large, and to no other" (
  seed: u32,
) {
  set_time_limit(3m)
  var rng = random.new(seed), valley = Valley(:lane)

  // These two are as near as towns can be, so a large square comes more than halfway.
  valley.atlas.move_town(valley.towns[1], vec2(-150, 0))
  var world = World(valley.atlas, 0)
  towns = world.service.atlas.towns.keys().map(id => (id, world.service.atlas.towns[id].at))
  for (id, _) in towns {
    for _ in 0..rng.below(3) * 5 { world.send_and_follow("MARIGOLD", id, towns[rng.below(5)].0) }
  }

  run(edit world, rng.below(200))
  for _ in 0..200 {
    point = towns[rng.below(5)].1 + direction(F32(rng.float()) * tau) * F32(rng.float() * 90.0)
    touched = towns.filter(((id, at)) => {
      (at - point).length() < max(world.flock.square_radius(id) + 4, 54)
    })

    aim = world.aim(point)
    expect if touched.is_empty() { aim == point } else { touched.any(((_, at)) => at == aim) }
  }
}

// A press that takes no time.
fn World.drop_bead_at(edit self, point: Vec2) -> Bool {
  @press_bead_at(point)
  @drop_pressed()
}

test "a dropped bead goes at once, its fellow waits in the far town, and its copy starts afresh" {
  var world = World(tunnel_map(), 0)
  id = send_east(edit world, "HELLO THERE")
  run(edit world, 6 * ticks_per_second)
  _ = send_east(edit world, "HI")
  [front, back] = world.flock.strands[id].beads.map(bead => bead.at) else panic("it's in two")
  expect world.drop_bead_at(front.mix(back, 0.4)) and world.followed()?.id == id
  expect world.flock.strands[id].shown().map(bead => bead.letters.round()) == [4]
  expect world.flock.flourishes.filter(sign => sign.kind == :burst).map(sign => sign.at) == [front]

  (ashby, brill) = (vec2(350, 540), vec2(1250, 540))
  run(edit world, 3 * ticks_per_second - 1)
  expect not world.drop_bead_at(ashby) and world.flock.strands[id].shown().size == 1
  run(edit world, 1)
  expect (world.flock.strands[id].shown()[0].at - ashby).length() < 5
  expect not world.drop_bead_at(ashby)

  run(edit world, 5 * ticks_per_second)
  expect (world.flock.strands[id].beads[1].at - brill).length() < 5
  expect not world.drop_bead_at(brill) and not world.drop_bead_at(vec2(800, 0))
  expect world.service.traffic.drops == 1 and world.edition == 0
}

test "a tap where a bead was lost goes to the next one in reach" {
  var world = World(tunnel_map(), 0)
  id = send_east(edit world, "HELLO THERE")
  run(edit world, 6 * ticks_per_second)
  at = world.flock.strands[id].beads[0].at - vec2(10, 0)
  expect world.drop_bead_at(at) and world.drop_bead_at(at) and not world.drop_bead_at(at)
  expect world.followed().map(trip => Report(trip, world.service).status) == "Missing 1–7, 8–11"
}

fn bursts_in(world: World) -> Int { world.flock.flourishes.count(sign => sign.kind == :burst) }

test "drops are taken back from the latest, each bead where it was, and its parcel is followed" {
  var world = World(Preset.blank.atlas(), 0)
  hi = send_east(edit world, "HI")
  run(edit world, 3 * ticks_per_second)
  yes = send_east(edit world, "YES")
  run(edit world, 2 * ticks_per_second)
  places = Map.of([hi, yes], id => (id, world.flock.strands[id].beads[0].at))
  for _, at in places { expect world.drop_bead_at(at) }

  for k, id in [yes, hi] {
    expect world.service.can_put_back() and world.flock.strands[id].shown().is_empty()
    expect bursts_in(world) == 2 - k
    world.put_back()
    expect world.followed()?.id == id

    // A moving bead trails its piece by a few paces.
    expect (world.flock.strands[id].shown()[0].at - places[id]).length() < 6
  }

  expect not world.service.can_put_back() and bursts_in(world) == 0 and world.edition == 0
  for id in [hi, yes] {
    while world.deliveries.is_empty() { world.step(0) }

    expect world.deliveries.map(delivery => delivery.trip) == [id]
    world.deliveries.clear()
  }

  expect world.service.traffic.trips.is_empty() and world.service.traffic.delivered == 2
}

test "a bead that's put back past the end of a shortened road is in the far town" {
  var world = World(tunnel_map(), 0), shorter = tunnel_map()
  id = send_east(edit world, "HI")
  run(edit world, 6 * ticks_per_second)
  expect world.drop_bead_at(world.flock.strands[id].beads[0].at)
  (brill, site) = (shorter.towns.keys()[1], vec2(550, 540))
  shorter.move_town(brill, site)
  world.redraw(shorter)
  world.put_back()
  expect (world.flock.strands[id].shown()[0].at - site).length() < world.flock.square_radius(brill)
}

test "beads that are dropped all over a busy map survive its being swapped for another" {
  var world = World(Preset.two_empires.atlas(), 8)
  for wait in [120, 100, 0] {
    for at in world.flock.strands.values().flat_map(strand => strand.shown().map(bead => bead.at)) {
      _ = world.drop_bead_at(at)
    }

    run(edit world, wait)
  }

  expect world.service.traffic.drops > 20
  world.redraw(
    each(Preset.two_empires, Preset.onion).atlas(ids_above: each(0, world.service.atlas.last_id))
  )
  while not world.service.traffic.trips.is_empty() {
    for trip in world.service.traffic.trips {
      expect world.flock.strands[trip.id].beads.map(bead => bead.is_lost)
        == trip.parcel.pieces.map(piece => piece.presence is :lost(_, _))
    }

    world.step(0)
    expect world.service.traffic.tick < 20_000
  }
}

test "if the pressed piece is split, its front part is dropped" {
  var world = World(tunnel_map(), 0)
  id = send_east(edit world, "HELLO THERE")
  while not (world.followed()?.stage is some(:crossing(_))) { world.step(0) }

  world.press_bead_at(world.flock.strands[id].beads[0].at)
  expect world.flock.strands[id].beads.size == 1
  run(edit world, 3 * ticks_per_second)
  expect world.drop_pressed()
  expect world.followed().map(trip => Report(trip, world.service).status) == "Missing 1–7"
}

test "a pressed piece isn't dropped once it has gone back, though it's on the same road again" {
  var world = World(tunnel_map(), 0), cut = tunnel_map()
  id = send_east(edit world, "HI")
  run(edit world, 4 * ticks_per_second)
  at = world.flock.strands[id].beads[0].at
  world.press_bead_at(at)

  // The choice of a map starts the post afresh, and its parcels' numbers too.
  if each(false, true) {
    world.start_over(tunnel_map(), 0)
    expect send_east(edit world, "NO") == id
  } else {
    cut.remove_road(cut.roads.keys()[0])
    world.redraw(cut)
    world.redraw(tunnel_map())
  }

  run(edit world, 4 * ticks_per_second)
  expect not world.drop_pressed()
  expect world.drop_bead_at(world.flock.strands[id].beads[0].at)
}

// A piece as an onlooker knows it, who counts the letters before it. It has a `road` while it's on
// one.
data Watched { trip: TripId, start: Int, letters: List<u8>, road: (TownId, TownId)?, is_lost: Bool }

fn watch(world: World) -> List<Watched> {
  world.service.traffic.trips.flat_map(trip => {
    pieces = trip.parcel.pieces
    List.filled_by(pieces.size, k => Watched {
      trip: trip.id,
      start: pieces[..k].sum(piece => piece.letters.size),
      letters: pieces[k].letters,
      road: if trip.stage is :crossing(next)
          and world.service.network.way(trip.town, next) is some(way)
          and pieces[k].presence == :present
          and pieces[k].pace < way.paces {
        (trip.town, next)
      } else {
        none
      },
      is_lost: pieces[k].presence is :lost(_, _),
    })
  })
}

fn Watched.begins_like(self, other: Watched) -> Bool {
  @trip == other.trip and @start == other.start
}

// Mostly a tick. Otherwise a road is erased and brought back, or a town is dragged a little.
fn disturb(edit world: World, edit rng: Rng, look: fn(World)) {
  before = copy world.service.atlas
  var atlas = copy before
  match rng.below(150) {
    0 => {
      atlas.remove_road(atlas.roads.keys()[rng.below(atlas.roads.size)])
      world.redraw(atlas)
      look(world)
      world.redraw(before)
    }
    1 => {
      town = atlas.towns.keys()[rng.below(atlas.towns.size)]
      atlas.move_town(town, atlas.towns[town].at + vec2(F32(rng.between(-90, 90)), 0)) catch _ {}
      world.redraw(atlas)
    }
    else => world.step(4)
  }

  look(world)
}

test "a press drops its own piece or that one's front, if it has stayed on its road, and no other" (
  seed: u32,
) {
  set_time_limit(3m)
  var rng = random.new(seed), world = World(Valley(each(Gauge.tunnel, :lane)).atlas, 4)
  for _ in 0..12 {
    beads = world.flock.strands.values().flat_map(strand => strand.shown())
    point = rng.choice(beads)?.at else vec2(0, 0)
    body = world.flock.body_near(point) else continue
    pressed = watch(world).filter(piece => piece.trip == body.trip)[body.piece]
    world.press_bead_at(point)

    var has_stayed = pressed.road is not none
    for _ in 0..rng.below([10, 60, 300][rng.below(3)]) {
      disturb(edit world, edit rng, now => {
        has_stayed = has_stayed
          and watch(now).any(piece => piece.begins_like(pressed) and piece.road == pressed.road)
      })
    }

    before = watch(world)
    expect world.drop_pressed() == has_stayed
    changed = watch(world).filter(piece => not before.has(piece))
    expect changed.size == if has_stayed { 1 } else { 0 }
    for piece in changed {
      expect piece.is_lost and piece.begins_like(pressed)
      expect pressed.letters.starts_with(piece.letters)
    }
  }
}

// Where a piece is, and how far from there its bead may be. A moving bead trails by a few paces.
fn place_of(world: World, trip: Trip, index: Int) -> (Vec2, F32) {
  (piece, service) = (trip.parcel.pieces[index], world.service)
  var town = trip.town
  if trip.stage is :crossing(next) and piece.presence == :present {
    way = service.network.way(trip.town, next) else panic("its road should be open")
    if piece.pace < way.paces { return (way.place_of(piece.pace), 1) }
    town = next
  }

  (service.atlas.towns[town].at, world.flock.square_radius(town) + 0.01)
}

// `leeway` is for beads that trail their pieces while the post runs.
fn expect_beads_in_place(world: World, leeway: F32 = 0) {
  for trip in world.service.traffic.trips {
    for index, bead in world.flock.strands[trip.id].beads {
      (place, room) = place_of(world, trip, index)
      expect bead.is_lost or (bead.at - place).length() <= room + leeway
    }
  }
}

test "a second after a chosen map is undone, each of its 22 parcels has its bead in its new town" {
  var world = World(Preset.two_empires.atlas(), 5)
  first = copy world.service.atlas
  world.start_over(Preset.onion.atlas(ids_above: first.last_id), 5)
  world.redraw(first)
  world.catch_up(1.0)
  expect world.service.traffic.trips.size == 22
  expect_beads_in_place(world)
}

fn change_at_random(edit world: World, edit rng: Rng) {
  var atlas = copy world.service.atlas
  town = atlas.towns.keys()[rng.below(atlas.towns.size)]
  nearby = atlas.towns[town].at + direction(F32(rng.float()) * tau) * F32(rng.between(0, 600))
  other = Preset.all[rng.below(4)].atlas(ids_above: atlas.last_id)
  match rng.below(6) {
    0 => atlas.remove_town(town) catch _ {}
    1 => atlas.move_town(town, nearby) catch _ {}
    2 => if rng.choice(atlas.roads.keys()) is some(road) { atlas.remove_road(road) }
    3 => drafting.draw_country(edit atlas, [nearby]) catch _ {}
    4 => atlas = other
    else => return world.start_over(other, 3)
  }

  if atlas == world.service.atlas { return change_at_random(edit world, edit rng) }
  world.redraw(atlas)
}

test "a second after any change to the map, every bead is where its piece is, paused or not" (
  seed: u32,
) {
  set_time_limit(5m)
  var rng = random.new(seed), world = World(Preset.all[rng.below(4)].atlas(), rng.between(2, 8))
  for _ in 0..4 {
    run(edit world, rng.below(120))
    for body in world.flock.strands.values().flat_map(strand => strand.shown()) {
      if rng.chance(0.1) { _ = world.drop_bead_at(body.at) }
    }

    change_at_random(edit world, edit rng)

    // These are Slow's 18 ticks a second, or none, at one of three frame rates.
    (frames, is_paused) = ([2, 18, 144][rng.below(3)], rng.chance(0.7))
    before = copy world.service
    for frame in 0..frames {
      world.catch_up(1.0 / F64(frames))
      if not is_paused {
        run(edit world, 18 * (frame + 1) / frames - 18 * frame / frames)
      }
    }

    // A piece that has only just set out has its bead still crossing the square.
    expect_beads_in_place(world, leeway: if is_paused { 0 } else { 120 })
    if is_paused { expect world.service.traffic.trips == before.traffic.trips }
  }
}

test "beads glide to their town, even from millions of units away, and then stay still" {
  var world = World(each(tunnel_map(), fullest_map(9_000_000)), 5)
  world.redraw(Preset.blank.atlas(ids_above: world.service.atlas.last_id))
  world.catch_up(1.0 / 30.0)
  towns = world.service.atlas.towns.values()
  expect world.flock.strands.any((_, strand) => {
    towns.all(town => (strand.beads[0].at - town.at).length() > 80)
  })

  world.catch_up(0.9)
  expect_beads_in_place(world)

  // A tap that leaves the map as it was doesn't set them off again.
  world.redraw(copy world.service.atlas)
  expect not world.is_catching_up()
}
