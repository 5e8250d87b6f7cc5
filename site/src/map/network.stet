// The atlas as the post sees it. This is worked out afresh whenever the map changes.
import ../rules/ids { CountryId, TownId }
import ./atlas { Atlas, Road }
import ./way { Way }

// For each town that can be reached, `signposts` has the neighbor to go to first.
data Junction {
  countries: List<CountryId>,
  ways: Map<TownId, Way> = Map(),
  signposts: Map<TownId, TownId> = Map(),
}

pub type Network { junctions: Map<TownId, Junction> }

// Whether this is the network of that atlas, leaving its signposts aside.
pub spec fn Network.is_of(self, atlas: Atlas) -> Bool {
  @has_towns_of(atlas)
    and @has_only_roads_of(atlas)
    and every _, road in atlas.roads { @has_if_open(road, atlas) }
}

// It has the same towns, each in the countries that lie around its middle.
pub spec fn Network.has_towns_of(self, atlas: Atlas) -> Bool {
  every id, _ in @junctions { atlas.towns.has(id) } and every id, town in atlas.towns {
    @junctions.get(id) is some(junction) and junction.countries == atlas.countries_at(town.at)
  }
}

// Each way is open, and is a road that was drawn, measured in that direction.
pub spec fn Network.has_only_roads_of(self, atlas: Atlas) -> Bool {
  every from, junction in @junctions {
    every to, way in junction.ways {
      way.is_open() and any _, road in atlas.roads {
        road.joins(from, to)
          and way.width == road.gauge.width
          and identical(way, Way(atlas, Road { ..road, from, to }))
      }
    }
  }
}

// A road is left out only if wrappers would fill it.
pub spec fn Network.has_if_open(self, road: Road, atlas: Atlas) -> Bool {
  if Way(atlas, road).is_open()
      and Way(atlas, Road { ..road, from: road.to, to: road.from }).is_open() {
    @way(road.from, road.to) is not none and @way(road.to, road.from) is not none
  }
}

// So what the post looks up in a network is what was drawn.
pub proof fn answers_are_the_atlas(network: Network, atlas: Atlas, from: TownId, to: TownId) {
  require network.is_of(atlas)

  claim if atlas.towns.get(from) is some(town) {
    network.countries_of(from) == atlas.countries_at(town.at)
  }

  claim if network.way(from, to) is some(way) {
    every _, road in atlas.roads {
      if road.joins(from, to) {
        way.width == road.gauge.width and identical(way, Way(atlas, Road { ..road, from, to }))
      }
    }
  }
}

pub fn Network.new(atlas: Atlas) -> Network {
  claim result.is_of(atlas)

  var network = Network { junctions: Map() }
  for id, town in atlas.towns {
    invariant every known, junction in network.junctions {
      atlas.towns.has(known) and junction.ways.size == 0
    }

    invariant every known, site in atlas.towns {
      _rest.has(known)
        or (network.junctions.get(known) is some(junction)
          and junction.countries == atlas.countries_at(site.at))
    }

    network.junctions[id] = Junction { countries: atlas.countries_at(town.at) }
  }

  for _, road in atlas.roads {
    invariant network.has_towns_of(atlas), network.has_only_roads_of(atlas)
    invariant every id, laid in atlas.roads { _rest.has(id) or network.has_if_open(laid, atlas) }

    out = Way(atlas, road)
    back = Way(atlas, Road { ..road, from: road.to, to: road.from })
    if not out.is_open() or not back.is_open() { continue }
    network.junctions[road.from].ways[road.to] = out
    network.junctions[road.to].ways[road.from] = back
  }

  spec unsigned = network
  for goal, _ in atlas.towns {
    invariant network.differs_only_in_signposts(unsigned)

    network.put_up_signposts(goal)
  }

  network
}

// Spreads outward from the goal, pointing each town back along the shortest route.
fn Network.put_up_signposts(edit self, goal: TownId) {
  claim @differs_only_in_signposts(old self)

  var distances = Map<TownId, Int>(), frontier = Deque<TownId>()
  distances[goal] = 0
  frontier.push_back(goal)
  while frontier.pop_front() is some(town) {
    for neighbor in @junctions[town].ways.keys() {
      distance = distances[town] + @junctions[town].ways[neighbor].paces
      if distances.get(neighbor) is some(known) and known <= distance { continue }
      distances[neighbor] = distance
      @junctions[neighbor].signposts[goal] = town
      frontier.push_back(neighbor)
    }
  }
}

spec fn Network.differs_only_in_signposts(self, other: Network) -> Bool {
  every id, _ in @junctions { other.junctions.has(id) } and every id, was in other.junctions {
    @junctions.get(id) is some(junction)
      and junction.countries == was.countries
      and identical(junction.ways, was.ways)
  }
}

pub fn Network.towns(self) -> List<TownId> { @junctions.keys() }

pub fn Network.countries_of(self, town: TownId) -> [CountryId] { @junctions[town].countries }

pub fn Network.way(self, from: TownId, to: TownId) -> read Way? {
  (try @junctions.get(from)).ways.get(to)
}

// Where a junction sends a parcel. It's told one label, and nothing else about the parcel.
pub fn Network.next_town(self, junction: TownId, label: TownId) -> TownId? {
  (try @junctions.get(junction)).signposts.get(label)
}

// The towns on the shortest route, with both ends. It's empty if there's no route.
pub fn Network.route(self, from: TownId, to: TownId) -> List<TownId> {
  var towns: List<TownId> = [from], here = from
  while here != to {
    here = @next_town(here, to) else return []
    towns.push(here)
  }

  towns
}

// The town that takes the most roads to reach. That's the same town, if no road leaves it.
pub fn Network.farthest_from(self, from: TownId) -> TownId {
  @towns().max_by(town => @route(from, town).size) else from
}

// The label that a country writes on its wrapper: the first town past its own border on the route
// to the label beneath, or that label itself if the route ends inside the country.
pub fn Network.label_for(self, country: CountryId, from: TownId, beneath: TownId) -> TownId {
  @route(from, beneath).first_where(town => not @countries_of(town).has(country)) else beneath
}
