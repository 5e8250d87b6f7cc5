// What becomes of a drop that's taken back, and when one can't be.
import shading { vec2 }
import ../map/drafting
import ../map/kinds { Gauge }
import ../map/presets { Preset }
import ../map/samples { Valley }
import ./dropping { copies_in, dropped_line, lose, lose_midway, resent_line, tunnel_map }
import ./service { Service }
import ./waiting {
  await_status, card, drag, erase, pass_seconds, post, surround, thicknesses, whole_story,
}

const put_back_line = "“HELLO T” (1–7) was put back on the road to Brill."

fn pass_ticks(edit service: Service, ticks: Int) {
  for _ in 0..ticks { service.step() }
}

fn paces_in(service: Service) -> List<Int> {
  service.traffic.trips.flat_map(trip => trip.paces_on_road(service.network))
}

fn expect_refusal(edit service: Service) {
  before = copy service.traffic.trips
  expect not service.can_put_back() and service.put_back() is none
  expect service.traffic.trips == before
}

test "a piece that's put back later is where it was dropped, and its fellow has gone ahead" {
  var service = Service(tunnel_map())
  id = post(edit service, "HELLO THERE", "Ashby", "Brill")
  pass_seconds(edit service, 6)
  [front, back] = paces_in(service) else panic("it's in two")
  expect_refusal(edit service)
  lose(edit service, id, "HELLO T")
  pass_seconds(edit service, 2)
  expect service.put_back() == id and paces_in(service) == [front, back + 120]
  expect card(service, id).status == "On the road to Brill"
  expect_refusal(edit service)
  expect whole_story(edit service, id)[4..] == [
    dropped_line,
    put_back_line,
    "2 pieces rejoined in Brill, after arriving as 8–11, 1–7.",
    "Took off Saffron's wrapper.",
    "Brill opened “HELLO THERE”.",
  ]
}

test "only the latest of two drops is taken back, and the other still brings its copy" {
  var service = Service(Preset.two_empires.atlas())
  id = post(edit service, "FEED THE CAT", "Cowes", "Dent")
  while card(service, id).pieces.size < 6 { service.step() }

  for letters in ["HE", "ED"] { lose(edit service, id, letters) }

  expect card(service, id).status == "Missing 3–4, 7–8"
  expect service.put_back() == id and card(service, id).status == "Missing 7–8"
  story = whole_story(edit service, id)
  expect copies_in(story) == ["Cowes sent “HE” (7–8) again."]
  expect story.has("6 pieces rejoined in Dent, after arriving as 1–2, 3–4, 5–6, 9–10, 11–12, 7–8.")
}

test "a piece that's dropped again is copied three seconds after its second drop" {
  var atlas = Preset.blank.atlas()
  drafting.draw_country(edit atlas, [vec2(800, 540)])
  var service = Service(atlas)
  id = post(edit service, "HI", "Ashby", "Brill")
  while card(service, id).layers.is_empty() { service.step() }

  lose(edit service, id, "HI")
  pass_seconds(edit service, 1)
  expect service.put_back() == id
  lose(edit service, id, "HI")
  pass_ticks(edit service, 179)
  expect copies_in(card(service, id).story).is_empty()
  service.step()
  expect card(service, id).story[0] == "Ashby sent “HI” (1–2) again."
  expect whole_story(edit service, id) == [
    "Posted in Ashby.",
    "Ashby read the bare parcel: to Brill.",
    "Put on Saffron's wrapper.",
    "“HI” (1–2) was dropped on the road to Brill.",
    "“HI” (1–2) was put back on the road to Brill.",
    "“HI” (1–2) was dropped on the road to Brill.",
    "Ashby sent “HI” (1–2) again.",
    "Put on Saffron's wrapper.",
    "Took off Saffron's wrapper.",
    "Brill opened “HI”.",
  ]
}

test "a drop can be taken back until its copy is made, and no later" {
  var service = Service(tunnel_map())
  id = lose_midway(edit service, "HELLO T")
  pass_ticks(edit service, 179)
  expect service.can_put_back()
  for _ in 0..2 {
    service.step()
    expect_refusal(edit service)
  }

  expect copies_in(whole_story(edit service, id)) == [resent_line]
}

test "a piece isn't put back in the way of a parcel that has taken its road from the other end" {
  var service = Service(tunnel_map())
  hi = post(edit service, "HI", "Ashby", "Brill")
  pass_seconds(edit service, 2)
  yes = post(edit service, "YES", "Brill", "Ashby")
  pass_seconds(edit service, 2)
  lose(edit service, hi, "HI")
  expect service.can_put_back()
  service.step()
  expect card(service, yes).status == "On the road to Ashby"
  expect_refusal(edit service)

  // Dropping YES clears the road, but that's then the latest drop.
  lose(edit service, yes, "YES")
  expect service.put_back() == yes
  expect_refusal(edit service)
  expect pass_seconds(edit service, 30).map(trip => trip.id) == [yes, hi]
}

test "a drop waits while another parcel passes its place, and an earlier one isn't taken instead" {
  var service = Service(tunnel_map())
  ids = ["ONE", "TWO", "SIX"].map(message => post(edit service, message, "Ashby", "Brill"))
  pass_seconds(edit service, 5)
  [first, second, _] = paces_in(service) else panic("all three have set out")
  lose(edit service, ids[2], "SIX")
  lose(edit service, ids[0], "ONE")

  // Pieces keep 26 paces apart in a tunnel.
  pass_ticks(edit service, first - second - 26)
  expect service.can_put_back()
  for _ in 0..51 {
    service.step()
    expect_refusal(edit service)
  }

  service.step()
  expect service.put_back() == ids[0] and service.put_back() == ids[2]
  expect pass_seconds(edit service, 30).map(trip => trip.id) == [ids[1], ids[0], ids[2]]
}

test "a piece may be put back just ahead of the next of its fellows, but not just behind" {
  var service = Service(tunnel_map())
  id = post(edit service, "HELLO THERE", "Ashby", "Brill")
  pass_seconds(edit service, 6)
  [front, back] = paces_in(service) else panic("it's in two")
  lose(edit service, id, "HELLO T")
  pass_ticks(edit service, front - back)
  var later = copy service
  later.step()
  expect_refusal(edit later)

  expect service.put_back() == id and paces_in(service) == [front, front]
  pass_seconds(edit service, 1)
  expect paces_in(service)[0] - paces_in(service)[1] >= 26
  expect whole_story(edit service, id).has("2 pieces rejoined in Brill.")
}

test "a piece that's dropped while paused can be put back, though its road has just been widened" {
  var service = Service(tunnel_map()), wider = tunnel_map()
  ids = ["ONE", "TWO"].map(message => post(edit service, message, "Ashby", "Brill"))
  pass_seconds(edit service, 5)
  drafting.draw_road(edit wider, [vec2(800, 540)], :highway)
  service.redraw(wider)
  paces = paces_in(service)
  expect paces[0] - paces[1] < sizes.headway(Gauge.highway.width)
  lose(edit service, ids[1], "TWO")
  expect service.put_back() == ids[1] and paces_in(service) == paces
}

test "a drop whose parcel has gone back is done with, and the one before it can be taken back" {
  valley = Valley(:lane)
  var service = Service(valley.atlas), cut = copy valley.atlas
  west = post(edit service, "HI", "Ashby", "Brill")
  east = post(edit service, "YES", "Ely", "Dent")
  pass_seconds(edit service, 2)
  lose(edit service, west, "HI")
  lose(edit service, east, "YES")
  cut.remove_road(cut.roads.keys()[3])
  service.redraw(cut)
  service.redraw(valley.atlas)
  expect service.put_back() == west
  expect_refusal(edit service)
}

test "a piece comes back in the wrappers that it had, and then follows the map as it is now" {
  var service = Service(tunnel_map())
  id = lose_midway(edit service, "HELLO T")
  erase(edit service, "Saffron")
  expect service.put_back() == id and thicknesses(service, id) == [12, 9]
  service.step()
  expect card(service, id).story[..2] == ["Took off a lost country's wrapper.", put_back_line]
}

test "the right piece is put back after one with earlier numbers has been split" {
  var atlas = tunnel_map()
  drafting.draw_country(edit atlas, [vec2(900, 540)])
  var service = Service(atlas)
  id = lose_midway(edit service, "HERE")
  while card(service, id).pieces.size < 3 { service.step() }

  expect service.put_back() == id
  expect card(service, id).story[0] == "“HERE” (8–11) was put back on the road to Brill."
  expect copies_in(whole_story(edit service, id)).is_empty()
}

test "a piece whose road now ends short of its place has finished it, unless that's undone first" {
  var service = Service(tunnel_map())
  id = lose_midway(edit service, "HELLO T")
  service.step()
  drag(edit service, "Brill", vec2(-700, 0))
  var undone = copy service
  undone.redraw(tunnel_map())
  expect undone.put_back() == id and card(undone, id).status == "1 of 2 pieces in Brill"

  expect service.put_back() == id and card(service, id).status == "2 of 2 pieces in Brill"
  expect whole_story(edit service, id)
    .has("2 pieces rejoined in Brill, after arriving as 8–11, 1–7.")
}
