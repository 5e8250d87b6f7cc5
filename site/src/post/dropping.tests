// What becomes of a piece that's dropped, and of its copy.
import shading { vec2 }
import ../map/atlas { Atlas }
import ../map/drafting
import ../map/presets { Preset }
import ./report { Layer }
import ./service { Service }
import ./trip { TripId }
import ./waiting {
  await_status, card, drag, pass_seconds, post, surround, thicknesses, town, whole_story,
}

pub const dropped_line = "“HELLO T” (1–7) was dropped on the road to Brill."
pub const resent_line = "Ashby sent “HELLO T” (1–7) again."

// Open country, with a tunnel for its road and Saffron around both towns.
pub fn tunnel_map() -> Atlas {
  var atlas = Preset.blank.atlas()
  drafting.draw_road(edit atlas, [vec2(800, 540)], :tunnel)
  drafting.draw_country(edit atlas, [
    vec2(100, 200), vec2(1500, 200), vec2(1500, 880), vec2(100, 880),
  ])
  atlas
}

// Returns false if the piece with these letters isn't on a road.
fn try_to_lose(edit service: Service, id: TripId, letters: Str) -> Bool {
  index = card(service, id).pieces.find_where(piece => piece.letters == letters)
    else panic("there's no such piece")
  service.drop_piece(id, index)
}

pub fn lose(edit service: Service, id: TripId, letters: Str) {
  expect try_to_lose(edit service, id, letters)
}

// Sends HELLO THERE down the tunnel, and drops one of its two pieces near the middle.
pub fn lose_midway(edit service: Service, letters: Str) -> TripId {
  id = post(edit service, "HELLO THERE", "Ashby", "Brill")
  pass_seconds(edit service, 6)
  lose(edit service, id, letters)
  id
}

pub fn copies_in(story: [Text]) -> List<Text> { story.filter(line => line.ends_with("again.")) }

test "the copy is made after just three seconds, and sets out from the start of the road" {
  var service = Service(tunnel_map())
  id = lose_midway(edit service, "HELLO T")
  for _ in 0..180 {
    expect card(service, id).status == "Missing 1–7" and card(service, id).story[0] == dropped_line
    service.step()
  }

  expect card(service, id).status == "Missing 1–7" and card(service, id).story[0] == resent_line
  service.step()
  expect card(service, id).status == "On the road to Brill"
  expect service.traffic.trips[0].parcel.pieces[0].pace == 1
}

test "a whole parcel is copied in its town's wrappers, and its copy can be dropped too" {
  var atlas = Preset.blank.atlas()
  drafting.draw_country(edit atlas, [vec2(800, 540)])
  var service = Service(atlas)
  var story: List<Text> = ["Posted in Ashby.", "Ashby read the bare parcel: to Brill."]
  id = post(edit service, "HI", "Ashby", "Brill")
  for _ in 0..each(1, 2) {
    while card(service, id).story[0] != "Put on Saffron's wrapper." { service.step() }
    lose(edit service, id, "HI")
    await_status(edit service, id, "On the road to Brill")
    expect card(service, id).layers.is_empty()
    story += [
      "Put on Saffron's wrapper.",
      "“HI” (1–2) was dropped on the road to Brill.",
      "Ashby sent “HI” (1–2) again.",
    ]
  }

  expect whole_story(edit service, id)
    == story + ["Put on Saffron's wrapper.", "Took off Saffron's wrapper.", "Brill opened “HI”."]
}

// YES has been waiting in Brill for most of the time that HELLO T was on the road.
fn lose_with_yes_waiting(edit service: Service) -> (TripId, TripId) {
  id = post(edit service, "HELLO THERE", "Ashby", "Brill")
  pass_seconds(edit service, 2)
  yes = post(edit service, "YES", "Brill", "Ashby")
  pass_seconds(edit service, 6)
  lose(edit service, id, "HELLO T")
  (id, yes)
}

test "a lost piece doesn't hold the road, and its copy waits for a parcel that's coming the other way" {
  var service = Service(tunnel_map())
  (id, yes) = lose_with_yes_waiting(edit service)
  while not service.traffic.trips[0].paces_on_road(service.network).is_empty() {
    expect card(service, yes).status == "Waiting for the road to Ashby"
    service.step()
  }

  service.step()
  expect card(service, yes).status == "On the road to Ashby"
    and card(service, id).story[0] == resent_line
  while service.traffic.trips[1].paces_on_road(service.network).size == 1 {
    expect card(service, id).status == "Missing 1–7"
    service.step()
  }

  service.step()
  expect card(service, id).status == "1 of 2 pieces in Brill"
  expect pass_seconds(edit service, 20).map(trip => trip.id) == [yes, id]
}

test "a copy that's in line follows its town's wrappers, and isn't split or dropped there" {
  var service = Service(tunnel_map())
  (id, _) = lose_with_yes_waiting(edit service)
  expect not try_to_lose(edit service, id, "HELLO T")
  pass_seconds(edit service, 4)
  surround(edit service, "Ashby")
  pass_seconds(edit service, 1)
  expect card(service, id).story[..2] == ["Put on Teal's wrapper.", resent_line]
  expect card(service, id).layers
    == [Layer { hue: :teal, label: "Brill" }, Layer { hue: :saffron, label: "Brill" }]

  pass_seconds(edit service, 3)
  expect not try_to_lose(edit service, id, "HELLO T")
  expect card(service, id).status == "Missing 1–7" and thicknesses(service, id) == [17, 9]
}

test "copies of different parcels join the line in the order of their drops" {
  var service = Service(tunnel_map())
  ids = ["ONE", "TWO", "SIX"].map(message => post(edit service, message, "Ashby", "Brill"))
  pass_seconds(edit service, 5)
  for k in [1, 2, 0] { expect service.drop_piece(ids[k], 0) }

  expect pass_seconds(edit service, 30).map(trip => trip.id) == [ids[1], ids[2], ids[0]]
}

test "erasing the road makes the owed copy at once, and no later one" {
  var service = Service(tunnel_map())
  id = lose_midway(edit service, "HELLO T")
  var cut = tunnel_map()
  drafting.erase(edit cut, vec2(800, 540))
  service.redraw(cut)
  expect card(service, id).story[..3] == ["2 pieces rejoined in Ashby.", resent_line, dropped_line]

  pass_seconds(edit service, 10)
  expect card(service, id).status == "Stuck in Ashby, with no road onward"
  service.redraw(tunnel_map())
  story = whole_story(edit service, id)
  expect copies_in(story) == [resent_line] and story.last() == "Brill opened “HELLO THERE”."
  expect story.count(line => line.starts_with("Split “HELLO THERE”")) == 2
}

test "closing the road makes the owed copy at once, and the others are wrapped as that is" {
  var service = Service(tunnel_map())
  id = lose_midway(edit service, "HELLO T")
  for _ in 0..2 { surround(edit service, "Ashby") }

  expect card(service, id).story[..2] == ["2 pieces rejoined in Ashby.", resent_line]
  expect thicknesses(service, id) == [26]
}

test "if either town is erased, the one that's left makes the owed copy at once" {
  (gone, left) = each(("Ashby", "Brill"), ("Brill", "Ashby"))
  var service = Service(tunnel_map()), smaller = tunnel_map()
  id = lose_midway(edit service, "HERE")
  smaller.remove_town(town(service, gone))
  service.redraw(smaller)
  expect card(service, id).story[..2]
    == ["2 pieces rejoined in {left}.", "{left} sent “HERE” (8–11) again."]

  story = whole_story(edit service, id)
  expect copies_in(story).size == 1 and story.last() == "{left} opened “HELLO THERE”."
}

test "a piece that has finished its road can't be dropped, and a copy outlasts its country" {
  var service = Service(tunnel_map()), bare = tunnel_map()
  id = lose_midway(edit service, "HELLO T")
  await_status(edit service, id, "1 of 2 pieces in Brill")
  before = copy service.traffic
  expect not try_to_lose(edit service, id, "HERE") and service.traffic.trips == before.trips

  bare.remove_country(bare.countries.keys()[0])
  service.redraw(bare)
  story = whole_story(edit service, id)
  expect copies_in(story) == [resent_line] and story.last() == "Brill opened “HELLO THERE”."
}

test "the story gives the order of arrival only if the copy came in after a later piece" {
  var service = Service(tunnel_map())
  id = lose_midway(edit service, "HELLO T")
  expect whole_story(edit service, id)[3..] == [
    "Split “HELLO THERE”, wrapped by Saffron, since 16 won't fit in 12.",
    dropped_line,
    resent_line,
    "2 pieces rejoined in Brill, after arriving as 8–11, 1–7.",
    "Took off Saffron's wrapper.",
    "Brill opened “HELLO THERE”.",
  ]

  expect whole_story(edit service, lose_midway(edit service, "HERE"))
    .has("2 pieces rejoined in Brill.")
}

test "a copy starts in a new country's wrapper, and is split like any piece" {
  var service = Service(tunnel_map())
  id = lose_midway(edit service, "HELLO T")
  surround(edit service, "Ashby")
  pass_seconds(edit service, 3)
  expect card(service, id).layers.map(layer => layer.hue) == [:teal, :saffron]
  expect whole_story(edit service, id)[4..] == [
    dropped_line,
    resent_line,
    "Split “HELLO T”, wrapped by Teal and Saffron, since 17 won't fit in 12.",
    "Split “LLO T”, wrapped by Teal and Saffron, since 15 won't fit in 12.",
    "Split “O T”, wrapped by Teal and Saffron, since 13 won't fit in 12.",
    "Took off Teal's wrapper.",
    "5 pieces rejoined in Brill, after arriving as 8–11, 1–2, 3–4, 5–6, 7.",
    "Took off Saffron's wrapper.",
    "Brill opened “HELLO THERE”.",
  ]
}

test "missing pieces are listed by number, and sent again in the order of their drops" {
  var service = Service(Preset.two_empires.atlas())
  id = post(edit service, "FEED THE CAT", "Cowes", "Dent")
  while card(service, id).pieces.size < 6 { service.step() }

  for letters in ["HE", "ED"] { lose(edit service, id, letters) }

  expect card(service, id).status == "Missing 3–4, 7–8"
  story = whole_story(edit service, id)
  expect copies_in(story) == ["Cowes sent “HE” (7–8) again.", "Cowes sent “ED” (3–4) again."]
  expect story.has("6 pieces rejoined in Dent, after arriving as 1–2, 5–6, 9–10, 11–12, 7–8, 3–4.")
  expect story.last() == "Dent opened “FEED THE CAT”."
}

test "pieces that finish together when their road is shortened go by number" {
  (drags, rejoining) = each(
    ([-700].list(), "2 pieces rejoined in Brill."),
    ([-350, -350].list(), "2 pieces rejoined in Brill, after arriving as 8–11, 1–7."),
  )

  var service = Service(tunnel_map())
  id = lose_midway(edit service, "HELLO T")
  pass_seconds(edit service, 5)
  for across in drags { drag(edit service, "Brill", vec2(F32(across), 0)) }

  expect card(service, id).status == "2 of 2 pieces in Brill"
  expect whole_story(edit service, id).has(rejoining)
}

test "pieces that go back have the plain line, whatever order they had arrived in" {
  var service = Service(tunnel_map()), cut = tunnel_map()
  id = lose_midway(edit service, "HELLO T")
  await_status(edit service, id, "2 of 2 pieces in Brill")
  drafting.erase(edit cut, vec2(800, 540))
  service.redraw(cut)
  service.redraw(tunnel_map())
  expect whole_story(edit service, id).filter(line => line.contains("rejoined"))
    == ["2 pieces rejoined in Ashby.", "2 pieces rejoined in Brill."]
}

test "a copy waits behind a piece with later numbers, while that's being split" {
  var atlas = tunnel_map()
  drafting.draw_country(edit atlas, [vec2(1000, 540)])
  var service = Service(atlas)
  id = lose_midway(edit service, "HERE")
  lose(edit service, id, "HELLO T")
  await_status(edit service, id, "On the road to Brill")
  while card(service, id).pieces[0].letters == "HELLO T" {
    pieces = service.traffic.trips[0].parcel.pieces
    expect pieces[1..].all(ahead => ahead.pace - pieces[0].pace >= 23)
    service.step()
  }

  expect whole_story(edit service, id)
    .has("6 pieces rejoined in Brill, after arriving as 8–9, 10–11, 1–2, 3–4, 5–6, 7.")
}
