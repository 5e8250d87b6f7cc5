import random { Rng }
import shading { Vec2, vec2 }
import ../map/atlas { Road }
import ../map/kinds { Gauge }
import ../map/outline { Outline }
import ../map/samples { Valley }

fn run(edit service: Service, ticks: Int) -> ignorable List<Trip> {
  var ended = List<Trip>()
  for _ in 0..ticks { ended.append(service.step()) }

  ended
}

// A parcel from the middle of the valley to its east end, just after it has been cut in three.
fn in_pieces(valley: Valley) -> Service {
  var service = Service(valley.atlas)
  service.send("HELLO", valley.towns[2], valley.towns[4])
  while service.traffic.trips[0].parcel.pieces.size < 3 { service.step() }

  service
}

test "pieces whose road is erased go back, and wait until there's a road again" {
  valley = Valley(:tunnel)
  var service = in_pieces(valley), cut = copy valley.atlas
  cut.remove_road(cut.roads.keys()[2])
  service.redraw(cut)
  expect run(edit service, 1000).is_empty()
  expect service.traffic.trips[0].stage == :stranded and service.traffic.trips[0].parcel.is_whole()

  service.redraw(valley.atlas)
  expect run(edit service, 1000)[0].events.last() == :delivered(valley.towns[4], "HELLO".bytes)
}

test "a parcel for a town that's erased is delivered to the nearest" {
  valley = Valley(:tunnel)
  var service = in_pieces(valley), smaller = copy valley.atlas
  smaller.remove_town(valley.towns[4])
  service.redraw(smaller)
  expect run(edit service, 1000)[0].events.last() == :delivered(valley.towns[3], "HELLO".bytes)
}

fn somewhere(edit rng: Rng) -> Vec2 {
  vec2(F32(rng.between(-700, 700)), F32(rng.between(-300, 300)))
}

fn meddle(edit atlas: Atlas, edit rng: Rng) {
  [town, other] = rng.sample(atlas.towns.keys() + atlas.towns.keys(), 2) else return
  match rng.below(10) {
    0 => atlas.add_town(somewhere(edit rng))
    1 => atlas.move_town(town, somewhere(edit rng))
    2 => atlas.remove_town(town)
    3 => if rng.choice(atlas.roads.keys()) is some(id) { atlas.remove_road(id) }
    4 => if rng.choice(atlas.countries.keys()) is some(id) { atlas.remove_country(id) }
    5 | 6 => atlas.add_country(Outline.around(atlas.towns[town].at, F32(rng.between(40, 400))))
    else => atlas.add_road(Road { from: town, to: other, gauge: Gauge.all[rng.below(4)] })
  }
}

test "however the map is changed, every parcel arrives intact or has no route" (seed: u32) {
  var rng = random.new(seed), service = Service(Valley(:tunnel).atlas), ended = List<Trip>()
  for number in 0..8 {
    towns = service.atlas.towns.keys()
    service.send("PARCEL {number}", towns[rng.below(towns.size)], towns[rng.below(towns.size)])
    ended.append(run(edit service, rng.below(200)))

    var atlas = copy service.atlas
    meddle(edit atlas, edit rng) catch _ { continue }
    service.redraw(atlas)
  }

  while service.traffic.trips.any(trip => trip.stage != :stranded) {
    ended.append(service.step())
    expect service.traffic.tick < 30_000
  }

  for trip in ended {
    expect trip.events.last()
      == :delivered(trip.wrapping().destination, "PARCEL {Int(trip.id)}".bytes)
  }

  for trip in service.traffic.trips {
    expect service.network.route(trip.town, trip.wrapping().destination).is_empty()
  }
}
