import ../map/kinds { Gauge }
import ../map/samples { Valley }

type Stop = Int where 0 <= it <= 4
type Length = Int where 1 <= it <= 12

fn expect_no_collision(traffic: Traffic, network: Network) {
  moving = traffic.trips.filter(trip => not trip.paces_on_road(network).is_empty())
  for k, leader in moving {
    for other in moving[k + 1..] {
      expect not (leader.stage == :crossing(other.town) and other.stage == :crossing(leader.town))
      if other.town == leader.town and other.stage == leader.stage {
        tail = leader.parcel.pieces[leader.parcel.pieces.size - 1]
        expect tail.pace - other.parcel.pieces[0].pace >= 23
      }
    }
  }
}

test "parcels that are sent at once all arrive, and never meet on a road" (
  gauge: Gauge,
  mail: [(Stop, Stop, Length); 6],
) {
  valley = Valley(gauge)
  network = Network(valley.atlas)
  var traffic = Traffic()
  for (from, to, length) in mail {
    traffic.send("ABCDEFGHIJKL".bytes[..length], valley.towns[from], valley.towns[to])
  }

  while traffic.tick < 10_000 and not traffic.trips.is_empty() {
    for trip in traffic.step(network) {
      (_, to, length) = mail[Int(trip.id)]
      expect trip.events.last() == :delivered(valley.towns[to], "ABCDEFGHIJKL".bytes[..length])
    }

    if traffic.tick % 20 == 0 { expect_no_collision(traffic, network) }
  }

  expect traffic.delivered == 6
}

test "an endless stream one way doesn't shut out a parcel going the other" {
  valley = Valley(:lane)
  network = Network(valley.atlas)
  var traffic = Traffic()
  for tick in 0..1500 {
    if tick % 40 == 0 { traffic.send("EAST", valley.towns[0], valley.towns[1]) }
    if tick == 300 { traffic.send("WEST", valley.towns[1], valley.towns[0]) }
    traffic.step(network)
  }

  expect traffic.trips.all(trip => trip.parcel.message == "EAST".bytes)
}

test "a parcel that has just joined a queue doesn't pass those already in it" {
  valley = Valley(:lane)
  network = Network(valley.atlas)
  var traffic = Traffic()
  for _ in 0..2 { traffic.send("A", valley.towns[0], valley.towns[4]) }
  for _ in 0..1200 {
    traffic.step(network)
    expect_no_collision(traffic, network)
  }

  expect traffic.delivered == 2
}
