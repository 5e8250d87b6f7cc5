// The atlas as the post sees it. This is worked out afresh whenever the map changes.
import ../rules/ids { CountryId, TownId }
import ./atlas { Atlas, Road }
import ./way { Way }

// For each town that can be reached, `signposts` has the neighbor to go to first.
data Junction {
  countries: List<CountryId>,
  ways: Map<TownId, Way> = Map(),
  signposts: Map<TownId, TownId> = Map(),
}

pub type Network { junctions: Map<TownId, Junction> }

pub fn Network.new(atlas: Atlas) -> Network {
  var network = Network { junctions: Map() }
  for id, town in atlas.towns {
    network.junctions[id] = Junction { countries: atlas.countries_at(town.at) }
  }

  for _, road in atlas.roads {
    out = Way(atlas, road)
    back = Way(atlas, Road { ..road, from: road.to, to: road.from })
    if not out.is_open() or not back.is_open() { continue }
    network.junctions[road.from].ways[road.to] = out
    network.junctions[road.to].ways[road.from] = back
  }

  for goal, _ in atlas.towns { network.put_up_signposts(goal) }

  network
}

// Spreads outward from the goal, pointing each town back along the shortest route.
fn Network.put_up_signposts(edit self, goal: TownId) {
  var distances = Map<TownId, Int>(), frontier = Deque<TownId>()
  distances[goal] = 0
  frontier.push_back(goal)
  while frontier.pop_front() is some(town) {
    for neighbor in @junctions[town].ways.keys() {
      distance = distances[town] + @junctions[town].ways[neighbor].paces
      if distances.get(neighbor) is some(known) and known <= distance { continue }
      distances[neighbor] = distance
      @junctions[neighbor].signposts[goal] = town
      frontier.push_back(neighbor)
    }
  }
}

pub fn Network.towns(self) -> List<TownId> { @junctions.keys() }

pub fn Network.countries_of(self, town: TownId) -> [CountryId] { @junctions[town].countries }

pub fn Network.way(self, from: TownId, to: TownId) -> read Way? {
  (try @junctions.get(from)).ways.get(to)
}

// Where a junction sends a parcel. It's told one label, and nothing else about the parcel.
pub fn Network.next_town(self, junction: TownId, label: TownId) -> TownId? {
  (try @junctions.get(junction)).signposts.get(label)
}

// The towns on the shortest route, with both ends. It's empty if there's no route.
pub fn Network.route(self, from: TownId, to: TownId) -> List<TownId> {
  var towns: List<TownId> = [from], here = from
  while here != to {
    here = @next_town(here, to) else return []
    towns.push(here)
  }

  towns
}

// The town that takes the most roads to reach. That's the same town, if no road leaves it.
pub fn Network.farthest_from(self, from: TownId) -> TownId {
  @towns().max_by(town => @route(from, town).size) else from
}

// The label that a country writes on its wrapper: the first town past its own border on the route
// to the label beneath, or that label itself if the route ends inside the country.
pub fn Network.label_for(self, country: CountryId, from: TownId, beneath: TownId) -> TownId {
  @route(from, beneath).first_where(town => not @countries_of(town).has(country)) else beneath
}
