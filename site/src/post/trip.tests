import ../map/kinds { Gauge }
import ../map/samples { Valley }

// Sends a message between two of the valley's towns, and tells what happened in a word or two each.
fn story(gauge: Gauge, message: Str, from: Int, to: Int) -> List<Text> {
  valley = Valley(gauge)
  network = Network(valley.atlas)
  var trip = Trip(TripId(0), message, valley.towns[from], valley.towns[to])
  for tick in 0..3000 {
    trip.set_out()
    trip.step(network, tick, [])
  }

  (countries, towns) = (valley.atlas.countries, valley.atlas.towns)
  trip.events.map(event => match event {
    :changed(_, :wrapped(wrapper)) => "+{countries[wrapper.country].hue.name}"
    :changed(_, :unwrapped(wrapper)) => "-{countries[wrapper.country].hue.name}"
    :was_read(junction, _, label, _) => "{towns[junction].name} reads {towns[label].name}"
    :split(_, cut) => "{cut.thickness} > {cut.width}"
    :dropped(_, _, _) | :put_back(_, _, _) | :resent(_, _, _, _) => panic("nothing is dropped here")
    :rejoined(town, pieces, _) => "{towns[town].name} joins {pieces}"
    :delivered(town, letters) => "{towns[town].name} gets {letters.utf8_lossy()}"
  })
}

test "a parcel is wrapped on the way in and unwrapped on the way out" {
  expect story(:highway, "MARIGOLD", 0, 4) == [
    "Ashby reads Ely", "+saffron", "Brill reads Ely", "+teal", "Cowes reads Dent", "-teal",
    "Dent reads Ely", "-saffron", "Ely gets MARIGOLD",
  ]
}

test "a parcel splits at the border that makes it too thick, and rejoins at the next town" {
  expect story(:lane, "MARMALADE", 0, 2) == [
    "Ashby reads Cowes", "+saffron", "Brill reads Cowes", "+teal", "19 > 18", "Cowes joins 2",
    "-teal", "-saffron", "Cowes gets MARMALADE",
  ]
}

test "a parcel that starts inside is wrapped first, and each piece sheds its own wrapper" {
  expect story(:tunnel, "HELLO", 2, 3) == [
    "+saffron", "+teal", "Cowes reads Dent", "15 > 12", "13 > 12", "-teal", "-teal", "-teal",
    "Dent joins 3", "-saffron", "Dent gets HELLO",
  ]
}
