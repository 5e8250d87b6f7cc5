import random
import ../map/presets { Preset }
import ../map/samples { Valley, drawn_map }
import ./service { crowd, redraw_at_random }

test "a report gives the layers from the outside in, and the story from the newest back" {
  valley = Valley(:lane)
  var service = Service(valley.atlas)
  service.send("MARMALADE", valley.towns[1], valley.towns[4])
  while service.traffic.trips[0].parcel.is_whole() { service.step() }

  report = Report(service.traffic.trips[0], service)
  expect report.status == "On the road to Cowes"
    and report.destination == "Ely"
    and report.width == 18
  expect report.layers
    == [Layer { hue: :teal, label: "Dent" }, Layer { hue: :saffron, label: "Ely" }]
  expect report.pieces.map(piece => "{piece.letters} {piece.thickness}") == ["MARMALAD 18", "E 11"]
  expect report.story == [
    "Split “MARMALADE”, wrapped by Teal and Saffron, since 19 won't fit in 18.",
    "Put on Teal's wrapper.",
    "Brill read Saffron's wrapper: to Ely.",
    "Put on Saffron's wrapper.",
    "Posted in Brill.",
  ]
}

// A split as an onlooker sees it, from the pieces alone. The wrappers run from the outside in.
data Sighting { letters: Text, wrappers: List<CountryId>, width: Int }

fn sighting_of(before: Trip, after: Trip, atlas: Atlas) -> Sighting? {
  (was, pieces) = (before.parcel.pieces[..], after.parcel.pieces[..])
  if pieces.size <= was.size { return none }

  :crossing(next) = after.stage else panic("pieces are on a road")
  road = atlas.roads.values().first_where(road => road.touches(after.town) and road.touches(next))
  var cut = 0
  while pieces[cut].letters == was[cut].letters { cut += 1 }

  Sighting {
    letters: was[cut].letters.utf8_lossy(),
    wrappers: pieces[cut].wrapping.countries().reversed(),
    width: road?.gauge.width else panic("its road is on the map"),
  }
}

fn Sighting.line(self, atlas: Atlas) -> Text {
  names = @wrappers.map(id => atlas.countries.get(id)?.hue.title else "a lost country")
  wrappers = match names {
    [a] => "{a}"
    [a, b] => "{a} and {b}"
    [a, b, c] => "{a}, {b} and {c}"
    [a, b, c, d] => "{a}, {b}, {c} and {d}"
    [a, b, c, d, e] => "{a}, {b}, {c}, {d} and {e}"
    else => panic("a piece that's split has one to five wrappers")
  }

  thickness = @letters.size + 5 * names.size
  "Split “{@letters}”, wrapped by {wrappers}, since {thickness} won't fit in {@width}."
}

fn splits_in(report: Report) -> List<Text> {
  report.story.filter(line => line.starts_with("Split")).reversed()
}

test "a split still names its wrappers once they're off, and an erased country is a lost one" {
  var service = Service(Preset.two_empires.atlas()), ended = List<Trip>()
  (cowes, dent) = (service.atlas.towns.keys()[2], service.atlas.towns.keys()[3])
  service.send("FEED THE CAT", cowes, dent)
  while ended.is_empty() { ended = service.step() }

  expect splits_in(Report(ended[0], service)) == [
    "Split “FEED THE CAT”, wrapped by Teal and Saffron, since 22 won't fit in 12.",
    "Split “ED THE CAT”, wrapped by Teal and Saffron, since 20 won't fit in 12.",
    "Split “ THE CAT”, wrapped by Teal and Saffron, since 18 won't fit in 12.",
    "Split “HE CAT”, wrapped by Teal and Saffron, since 16 won't fit in 12.",
    "Split “ CAT”, wrapped by Teal and Saffron, since 14 won't fit in 12.",
  ]

  var atlas = copy service.atlas
  atlas.remove_country(atlas.countries.keys()[1])
  service.redraw(atlas)
  expect splits_in(Report(ended[0], service))[0]
    == "Split “FEED THE CAT”, wrapped by a lost country and Saffron, since 22 won't fit in 12."
}

test "however the map is changed, each split's line has the letters and wrappers that were cut" (
  seed: u32,
) {
  var rng = random.new(seed), earlier = List<Atlas>(), sightings = Map<Int, List<Sighting>>()
  var service = Service(drawn_map(edit rng))
  for _ in 0..6 {
    crowd(edit service, edit rng)
    for _ in 0..rng.below(300) {
      trips = copy service.traffic.trips
      service.step()
      for after in service.traffic.trips {
        before = trips.first_where(trip => trip.id == after.id) else panic("it was on its way")
        if sighting_of(before, after, service.atlas) is some(sighting) {
          sightings.get_or_insert(Int(after.id), []).push(sighting)
        }
      }
    }

    redraw_at_random(edit service, edit earlier, edit rng)
    for trip in service.traffic.trips {
      seen = sightings.get_or_insert(Int(trip.id), []).map(it => it.line(service.atlas))
      expect splits_in(Report(trip, service)) == seen
    }
  }
}
