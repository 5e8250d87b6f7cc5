// What becomes of parcels and pieces that are waiting in a town when the map changes.
import shading { Vec2, vec2 }
import ../map/drafting
import ../map/outline { Outline }
import ../map/presets { Preset }
import ../map/samples
import ../rules/ids { TownId }
import ../world { ticks_per_second }
import ./report { Layer, Report }
import ./service { Service }
import ./trip { Trip, TripId }

const in_line = "Waiting for the road to Brill"

pub fn town(service: Service, name: Str) -> TownId {
  service.network.towns().first_where(id => service.atlas.towns[id].name == name)
    else panic("there's no such town")
}

pub fn post(edit service: Service, message: Str, from: Str, to: Str) -> ignorable TripId {
  service.send(message, town(service, from), town(service, to))
}

pub fn surround(edit service: Service, name: Str) {
  var atlas = copy service.atlas
  drafting.draw_country(edit atlas, [service.atlas.towns[town(service, name)].at])
  service.redraw(atlas)
}

pub fn erase(edit service: Service, title: Str) {
  var atlas = copy service.atlas
  for id, country in service.atlas.countries {
    if country.hue.title == title { atlas.remove_country(id) }
  }

  service.redraw(atlas)
}

pub fn drag(edit service: Service, name: Str, offset: Vec2) {
  var atlas = copy service.atlas
  id = town(service, name)
  atlas.move_town(id, service.atlas.towns[id].at + offset)
  service.redraw(atlas)
}

pub fn pass_seconds(edit service: Service, seconds: Int) -> ignorable List<Trip> {
  var ended = List<Trip>()
  for _ in 0..seconds * ticks_per_second { ended.append(service.step()) }

  ended
}

pub fn card(service: Service, id: TripId) -> Report {
  trip =
    service.traffic.trips.first_where(other => other.id == id) else panic("it's been delivered")
  Report(trip, service)
}

pub fn thicknesses(service: Service, id: TripId) -> List<Int> {
  card(service, id).pieces.map(piece => piece.thickness)
}

pub fn await_status(edit service: Service, id: TripId, status: Str) {
  while card(service, id).status != status {
    service.step()
    expect service.traffic.tick < 5000
  }
}

// Runs the post until it's all delivered, and gives one parcel's story from the start.
pub fn whole_story(edit service: Service, id: TripId) -> List<Text> {
  ended = pass_seconds(edit service, 60)
  [trip] = ended.filter(other => other.id == id) else panic("it should be delivered once")
  Report(trip, service).story.reversed()
}

// On Open country, a parcel from Brill takes the lane, and the one that's returned waits for it.
fn wait_in_ashby(edit service: Service) -> TripId {
  post(edit service, "HI", "Brill", "Ashby")
  pass_seconds(edit service, 1)
  id = post(edit service, "HELLO THERE", "Ashby", "Brill")
  await_status(edit service, id, in_line)
  id
}

test "a waiting parcel puts on a new country's wrapper, and takes it off when that's undone" {
  var service = Service(Preset.blank.atlas())
  id = wait_in_ashby(edit service)
  surround(edit service, "Ashby")
  pass_seconds(edit service, 2)
  expect card(service, id).status == in_line and thicknesses(service, id) == [16]
  expect card(service, id).layers == [Layer { hue: :saffron, label: "Brill" }]

  service.redraw(Preset.blank.atlas())
  pass_seconds(edit service, 2)
  expect card(service, id).status == in_line and thicknesses(service, id) == [11]
  expect whole_story(edit service, id) == [
    "Posted in Ashby.",
    "Ashby read the bare parcel: to Brill.",
    "Put on a lost country's wrapper.",
    "Took off a lost country's wrapper.",
    "Brill opened “HELLO THERE”.",
  ]
}

test "a waiting parcel sheds an erased country's wrapper, and then needs no splitting" {
  var service = Service(Preset.blank.atlas())
  for _ in 0..2 { surround(edit service, "Ashby") }
  id = wait_in_ashby(edit service)
  expect thicknesses(service, id) == [21]

  erase(edit service, "Saffron")
  pass_seconds(edit service, 2)
  expect card(service, id).status == in_line and thicknesses(service, id) == [16]
  expect card(service, id).layers == [Layer { hue: :teal, label: "Brill" }]
  expect not whole_story(edit service, id).any(line => line.starts_with("Split"))
}

test "a larger country's wrapper goes on underneath, and the parcel is whole until it sets out" {
  var service = Service(Preset.blank.atlas())
  surround(edit service, "Ashby")
  id = wait_in_ashby(edit service)
  surround(edit service, "Ashby")
  pass_seconds(edit service, 4)
  expect card(service, id).status == in_line and thicknesses(service, id) == [21]
  expect card(service, id).story[..3].reversed()
    == ["Took off Saffron's wrapper.", "Put on Teal's wrapper.", "Put on Saffron's wrapper."]

  await_status(edit service, id, "Too thick for the road to Brill")
  expect thicknesses(service, id) == [21]
  pass_seconds(edit service, 1)
  expect card(service, id).pieces.map(piece => piece.letters) == ["HELLO TH", "ERE"]
}

test "a waiting parcel is wrapped when its town is dragged into a country, even in mid-drag" {
  var atlas = Preset.blank.atlas()
  drafting.draw_country(edit atlas, [vec2(350, 300)])
  var service = Service(atlas)
  id = wait_in_ashby(edit service)
  drag(edit service, "Ashby", vec2(0, -210))
  for _ in 0..ticks_per_second {
    drag(edit service, "Ashby", vec2(0, -1))
    service.step()
  }

  expect card(service, id).status == in_line
  expect card(service, id).layers == [Layer { hue: :saffron, label: "Brill" }]
}

test "parcels that are wrapped while they wait keep their places in line" {
  var service = Service(Preset.blank.atlas())
  var line: List<TripId> = [wait_in_ashby(edit service)]
  for message in ["ONE", "TWO"] {
    id = post(edit service, message, "Ashby", "Brill")
    await_status(edit service, id, in_line)
    line.push(id)
  }

  surround(edit service, "Ashby")
  pass_seconds(edit service, 1)
  expect line.flat_map(id => thicknesses(service, id)) == [16, 8, 8]
  for place, id in line {
    expect line[place..].all(waiting => card(service, waiting).status == in_line)
    await_status(edit service, id, "On the road to Brill")
  }
}

test "a piece that's waiting for its fellows sheds an erased country's wrapper" {
  var service = Service(Preset.two_empires.atlas())
  id = post(edit service, "FEED THE CAT", "Cowes", "Dent")
  await_status(edit service, id, "1 of 6 pieces in Dent")
  expect thicknesses(service, id) == [12; 6]

  erase(edit service, "Teal")
  pass_seconds(edit service, 1)
  expect thicknesses(service, id) == [7; 6]
  expect card(service, id).story[0] == "Took off a lost country's wrapper."
  expect whole_story(edit service, id).last() == "Dent opened “FEED THE CAT”."
}

// On Open country, a tunnel leaves Saffron. "HELLO T" has reached Brill, and waits there for
// "HERE".
fn wait_in_brill(edit service: Service) -> TripId {
  var atlas = copy service.atlas
  drafting.draw_road(edit atlas, [vec2(800, 540)], :tunnel)
  service.redraw(atlas)
  surround(edit service, "Ashby")
  id = post(edit service, "HELLO THERE", "Ashby", "Brill")
  await_status(edit service, id, "1 of 2 pieces in Brill")
  id
}

test "a piece that has finished its road isn't split, or called too thick, however it grows" {
  var service = Service(Preset.blank.atlas())
  id = wait_in_brill(edit service)
  for _ in 0..2 { surround(edit service, "Brill") }
  await_status(edit service, id, "3 of 3 pieces in Brill")
  expect card(service, id).pieces.map(piece => piece.letters) == ["HELLO T", "HE", "RE"]
  expect thicknesses(service, id) == [17, 12, 12] and card(service, id).width == 12
}

test "a waiting piece is wrapped for its town, even if the road ends just outside the border" {
  var atlas = Preset.blank.atlas()
  atlas.add_country(Outline.around(vec2(1330, 540), 110))
  var service = Service(atlas)
  id = wait_in_brill(edit service)
  expect thicknesses(service, id) == [7, 4]
  await_status(edit service, id, "2 of 2 pieces in Brill")
  expect thicknesses(service, id) == [12, 4]
}

test "a waiting piece sheds a wrapper if the road ends in its country and the town is outside" {
  var atlas = Preset.blank.atlas()
  beside = atlas.add_country(Outline.around(vec2(1150, 540), 80))
  var service = Service(atlas)
  id = wait_in_brill(edit service)
  (ashby, brill) = (town(service, "Ashby"), town(service, "Brill"))
  expect service.network.way(ashby, brill)?.stretches.last()?.countries == [beside]
  expect service.network.countries_of(brill).is_empty()
  expect thicknesses(service, id)[0] == 12

  await_status(edit service, id, "2 of 2 pieces in Brill")
  expect thicknesses(service, id) == [7, 9]
  await_status(edit service, id, "Being sorted in Brill")
  expect card(service, id).story[..2]
    == ["2 pieces rejoined in Brill.", "Took off Saffron's wrapper."]
}

test "a receiver that has begun unwrapping takes no notice of a new country" {
  var service = Service(Preset.blank.atlas())
  surround(edit service, "Brill")
  id = post(edit service, "HI", "Ashby", "Brill")
  await_status(edit service, id, "Being unwrapped in Brill")
  surround(edit service, "Brill")
  expect whole_story(edit service, id)[2..]
    == ["Put on Saffron's wrapper.", "Took off Saffron's wrapper.", "Brill opened “HI”."]
}

test "a piece that has finished its road stays in its town when that's dragged farther off" {
  var service = Service(Preset.blank.atlas())
  id = wait_in_brill(edit service)
  for _ in 0..2 { surround(edit service, "Brill") }
  drag(edit service, "Brill", vec2(20, 0))
  await_status(edit service, id, "Being sorted in Brill")

  // "HERE" was still on the road, and had to be split. "HELLO T" wasn't.
  expect card(service, id).story[0] == "3 pieces rejoined in Brill."
}

test "a parcel that sets out just as its town is dragged over a border isn't sent back there" {
  var atlas = Preset.blank.atlas()
  atlas.add_country(Outline.around(vec2(800, 540), 700))
  var service = Service(atlas)
  id = post(edit service, "HI", "Ashby", "Brill")
  await_status(edit service, id, in_line)

  // This leaves Ashby outside Saffron, and all of the lane inside.
  while not service.network.countries_of(town(service, "Ashby")).is_empty() {
    drag(edit service, "Ashby", vec2(-10, 0))
  }

  expect whole_story(edit service, id)[2..] == [
    "Ashby read Saffron's wrapper: to Brill.",
    "Took off Saffron's wrapper.",
    "Brill opened “HI”.",
  ]
}

test "a parcel that has two equally short routes keeps its place in line" {
  var service = Service(samples.tied_routes())
  id = post(edit service, "HI", "Brill", "Ashby")
  while service.traffic.trips[0].stage is not :queuing(_) { service.step() }

  before = card(service, id)
  expect before.layers == [Layer { hue: :saffron, label: "Ely" }]
  surround(edit service, "Frome")
  expect card(service, id).status == before.status
}

test "a parcel in line passes to the nearest town when its own is erased" {
  var service = Service(Preset.blank.atlas()), atlas = Preset.blank.atlas()
  id = wait_in_ashby(edit service)
  atlas.remove_town(town(service, "Ashby"))
  service.redraw(atlas)
  expect card(service, id).status == "Being sorted in Brill"
}
