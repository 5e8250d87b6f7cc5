// The townspeople, who write to each other whenever the roads between them aren't too busy.
import random { Rng }
import ../map/network { Network }
import ../rules/ids { TownId }
import ./service { Service }

const ticks_between_letters = 3

// Stranded parcels load no road, so without this they could pile up for ever.
const most_parcels = 250

const messages: List<Text> = [
  "HI", "YES", "PING", "HELLO", "THANKS", "SEE YOU", "MISS YOU", "GOOD LUCK", "COME HOME",
  "WRITE SOON", "TEA AT SIX", "BRING CAKE", "HELLO WORLD", "ALL IS WELL", "SEND SOCKS", "IT SNOWED",
  "WE WON", "NICE HAT", "ON MY WAY", "SLEEP TIGHT", "FEED THE CAT", "GOOD MORNING", "MARMALADE",
  "BON VOYAGE", "RAIN AGAIN", "YOUR MOVE", "CHECKMATE", "PLUM JAM",
]

// Call this at each tick. Nobody writes if `bustle` parcels are already due on a road they'd need.
pub fn write_letters(edit service: Service, edit rng: Rng, bustle: Int) {
  if service.traffic.tick % ticks_between_letters != 0 { return }
  if service.traffic.trips.size >= most_parcels { return }

  from = rng.choice(service.network.towns()) else return
  to = pen_pal(from, service.network, edit rng)
  roads = roads_on(service.network.route(from, to))
  loads = loads_in(service)
  if roads.is_empty() or roads.any(road => (loads.get(road) else 0) >= bustle) { return }
  service.send(messages[rng.below(messages.size)], from, to)
}

// The farthest of a few towns, since a long journey has more to show.
fn pen_pal(from: TownId, network: Network, edit rng: Rng) -> TownId {
  towns = network.towns()
  List
      .filled_by(3, _ => towns[rng.below(towns.size)])
      .max_by(town => network.route(from, town).size)
    else from
}

// How many parcels have yet to finish each road.
fn loads_in(service: Service) -> Map<(TownId, TownId), Int> {
  var loads = Map<(TownId, TownId), Int>()
  for trip in service.traffic.trips {
    for road in roads_on(service.network.route(trip.town, trip.wrapping().destination)) {
      loads.get_or_insert(road, 0) += 1
    }
  }

  loads
}

// Each road is named by its towns, in the same order whichever way it's crossed.
fn roads_on(route: [TownId]) -> List<(TownId, TownId)> {
  List.filled_by(
    max(route.size - 1, 0),
    k => (min(route[k], route[k + 1]), max(route[k], route[k + 1])),
  )
}
