import ../map/samples { Valley }
import ../rules/ids { CountryId }

test "there's a bead for every piece, and it never jumps" {
  valley = Valley(:tunnel)
  var service = Service(valley.atlas), flock = Flock()
  id = service.send("MARIGOLD", valley.towns[0], valley.towns[4])
  var leader = valley.atlas.towns[valley.towns[0]].at, most_beads = 0
  while service.step().is_empty() {
    flock.step(service)
    beads = flock.strands[id].beads
    expect beads.size == service.traffic.trips[0].parcel.pieces.size
    expect (beads[0].at - leader).length() < 15
    (leader, most_beads) = (beads[0].at, max(most_beads, beads.size))
  }

  expect most_beads == 5
  expect (leader - valley.atlas.towns[valley.towns[4]].at).length() < 10
}

test "a crowd spreads out, and its square grows to hold it" {
  var valley = Valley(:lane)
  valley.atlas.remove_town(valley.towns[3])
  var service = Service(valley.atlas), flock = Flock()
  for _ in 0..6 { service.send("STRANDED", valley.towns[2], valley.towns[4]) }
  for _ in 0..300 {
    service.step()
    flock.step(service)
  }

  bodies = flock.bodies()
  for k, body in bodies {
    expect body.at.length() + body.radius < flock.square_radius(valley.towns[2])
    for other in bodies[..k] {
      expect (body.at - other.at).length() > body.radius + other.radius - 1
    }
  }
}

test "a junction signals in the color of the outermost wrapper, and that one peels off first" {
  valley = Valley(:highway)
  var service = Service(valley.atlas), flock = Flock(), seen = List<(flourishes.Kind, CountryId?)>()
  service.send("HI", valley.towns[2], valley.towns[3])
  while service.step().is_empty() {
    flock.flourishes.clear()
    flock.step(service)
    seen.append(flock.flourishes.map(sign => (sign.kind, sign.country)))
  }

  Valley { towns, outer, inner, .. } = valley
  expect seen
    == [(:wrap, outer), (:wrap, inner), (:signal(towns[2]), inner), (:peel, inner), (:peel, outer)]
}
