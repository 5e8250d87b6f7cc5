// Whole journeys on a map that's left alone, compared with what a survey of that map calls for.
// Pieces take turns in no fixed order, so each letter's own story is compared.
import random { Rng }
import ../map/atlas { Atlas }
import ../map/presets { Preset }
import ../map/samples { drawn_map }
import ../map/survey { Survey }
import ../rules/ids { CountryId, TownId }
import ./senders
import ./service { Service, redraw_at_random }
import ./trip { Cut, Trip }

type Line =
  | put_on(CountryId)
  | took_off(CountryId)
  | cut(piece: List<u8>, thickness: Int, width: Int)
  | read_by(junction: TownId, outermost: CountryId?)
  | opened(town: TownId, message: List<u8>)

// `stories` has one for each letter. `labels` has the address that each junction read.
data Journey {
  stories: Map<u8, List<Line>> = Map(),
  rejoinings: List<(TownId, Int)> = [],
  labels: List<TownId> = [],
}

fn Journey.tell(edit self, letters: [u8], line: Line) {
  for letter in letters { @stories.get_or_insert(letter, []).push(line) }
}

fn Journey.move(edit self, letters: [u8], from: [CountryId], to: [CountryId]) {
  for _, country in reverse from {
    if not to.has(country) { @tell(letters, :took_off(country)) }
  }

  for country in to {
    if not from.has(country) { @tell(letters, :put_on(country)) }
  }
}

// What README.md's rules say of a message that takes this route.
fn called_for(survey: Survey, message: [u8], route: [TownId]) -> Journey {
  var journey = Journey {}
  destination = route[route.size - 1]
  journey.move(message, [], survey.towns[route[0]])
  for k, town in route[..route.size - 1] {
    (next, outermost) = (route[k + 1], survey.towns[town].last())
    abroad = route[k..].first_where(
      later => outermost is some(country) and not survey.towns[later].has(country)
    )

    journey.labels.push(abroad else destination)
    journey.tell(message, :read_by(town, outermost))

    leg = survey.legs[(town, next)]
    var pieces: List<List<u8>> = [message.list()], worn = copy survey.towns[town]
    for place in leg.places {
      journey.move(message, replace(edit worn, place), place)
      pieces = pieces.flat_map(piece => journey.cut_to_fit(piece, 5 * place.size, leg.width))
    }

    journey.move(message, worn, survey.towns[next])
    if pieces.size > 1 { journey.rejoinings.push((next, pieces.size)) }
  }

  journey.move(message, survey.towns[destination], [])
  journey.tell(message, :opened(destination, message))
  journey
}

fn Journey.cut_to_fit(edit self, piece: [u8], padding: Int, width: Int) -> List<List<u8>> {
  parts = piece.chunks(width - padding).map(part => part.list())
  for k in 0..parts.size - 1 {
    rest = piece[k * (width - padding)..]
    @tell(rest, :cut(rest, rest.size + padding, width))
  }

  parts
}

// What the trip's events say happened.
fn recorded(trip: Trip) -> Journey {
  message = trip.parcel.message
  var journey = Journey {}, pieces: List<List<u8>> = [message]
  for event in trip.events {
    match event {
      :changed(piece, :wrapped(wrapper)) => journey.tell(pieces[piece], :put_on(wrapper.country))
      :changed(piece, :unwrapped(wrapper)) =>
        journey.tell(pieces[piece], :took_off(wrapper.country))
      :was_read(junction, country, label, _) => {
        journey.tell(message, :read_by(junction, country))
        journey.labels.push(label)
      }
      :split(piece, Cut { thickness, width, .. }) => {
        letters = copy pieces[piece]
        journey.tell(letters, :cut(letters, thickness, width))
        front = letters.size - (thickness - width)
        pieces[piece] = letters[front..]
        pieces.insert(piece, letters[..front])
      }
      :dropped(_, _, _) | :put_back(_, _, _) | :resent(_, _, _, _) =>
        panic("nothing is dropped here")
      :rejoined(town, count, arrivals) => {
        expect arrivals.map(span => message[span.first - 1..span.last].list()) == pieces
        journey.rejoinings.push((town, count))
        pieces = [message]
      }
      :delivered(town, letters) => journey.tell(message, :opened(town, letters))
    }
  }

  journey
}

fn expect_as_called_for(trip: Trip, survey: Survey, message: [u8], from: TownId, to: TownId) {
  // Where routes tie, any of them will do, so the model takes the one that the parcel did.
  var route: List<TownId> = [from], has_tie = false
  for event in trip.events {
    :was_read(_, _, _, next) = event else continue
    turns = survey.best_turns(route[route.size - 1], to)
    expect turns.has(next)
    has_tie = has_tie or turns.size > 1
    route.push(next)
  }

  expect route.last() == to
  (actual, expected) = (recorded(trip), called_for(survey, message, route))
  expect actual.stories == expected.stories
  expect actual.rejoinings == expected.rejoinings

  // After a tie, a label may name the first town abroad on the route that wasn't taken.
  expect has_tie or actual.labels == expected.labels
}

// Sends parcels all at once, and expects each to arrive exactly once, unless it has no route.
fn expect_journeys(atlas: Atlas, parcels: Int, edit rng: Rng) {
  (survey, towns) = (Survey(atlas), atlas.towns.keys())
  var service = Service(atlas), due = Map<Int, (List<u8>, TownId, TownId)>()
  for number in 0..parcels {
    message = "ABCDEFGHIJKL".bytes[rng.below(12)..]
    (from, to) = (towns[rng.below(towns.size)], towns[rng.below(towns.size)])
    service.send(message, from, to)
    if survey.distances.has((from, to)) { due[number] = (message.list(), from, to) }
  }

  while service.traffic.trips.any(trip => trip.stage != :stranded) {
    for trip in service.step() {
      (message, from, to) = due.swap_remove(Int(trip.id)) else panic("this one wasn't due")
      expect_as_called_for(trip, survey, message, from, to)
    }

    expect service.traffic.tick < 30_000
  }

  expect due.is_empty()
  for trip in service.traffic.trips { expect trip.town == trip.origin }
}

test "on a ready-made map, each letter is wrapped and cut just as the map calls for" {
  var rng = random.new(1)
  atlas = each(Preset.two_empires, Preset.long_road, Preset.onion, Preset.blank).atlas()
  expect_journeys(atlas, 40, edit rng)
}

test "on a drawn map, each letter is wrapped and cut just as the map calls for" (seed: u32) {
  var rng = random.new(seed)
  expect_journeys(drawn_map(edit rng), 6, edit rng)
}

// Sums up where every piece is and what it wears, at each tick of a busy minute on a changing map.
fn fingerprint(preset: Preset) -> Int {
  var rng = random.new(1), earlier = List<Atlas>(), service = Service(preset.atlas()), sum = 0
  for tick in 0..3600 {
    senders.write_letters(edit service, edit rng, 8)
    if tick % 200 == 199 { redraw_at_random(edit service, edit earlier, edit rng) }
    service.step()
    for trip in service.traffic.trips {
      for piece in trip.parcel.pieces {
        for part in [Int(trip.id), Int(trip.town), piece.pace, piece.thickness()] {
          sum = (sum * 31 + part) % 1_000_000_007
        }
      }
    }
  }

  sum
}

// These were recorded before pieces could be dropped.
test "with nothing dropped, the post keeps the very same time as it always has" {
  set_time_limit(2m)
  expect Preset.all.map(fingerprint) == [669089507, 246011342, 552561429, 519639614]
}
