import ../map/presets { Preset }

fn after_a_minute(bustle: Int) -> Service {
  var service = Service(Preset.two_empires.atlas()), rng = random.new(1)
  for _ in 0..3600 {
    write_letters(edit service, edit rng, bustle)
    service.step()
  }

  service
}

test "the townspeople fill the map without jamming any road" {
  service = after_a_minute(4)
  expect service.traffic.trips.size > 25 and service.traffic.delivered > 60
  expect loads_in(service).all((_, load) => load <= 4)
}

test "nobody writes when the bustle is turned off" { expect after_a_minute(0).traffic.sent == 0 }
