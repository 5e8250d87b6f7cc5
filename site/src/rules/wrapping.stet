// The layers around a parcel. They can be changed only from the outside, so they come off in the
// reverse of the order in which they went on.
import ./ids { CountryId, TownId }

// A country's wrapper is labeled with the town that this country has to carry the parcel toward.
pub data Wrapper { country: CountryId, label: TownId }

// `destination` is written on the contents, and `layers` run from the innermost to the outermost.
pub type Wrapping { pub readonly destination: TownId, pub readonly layers: List<Wrapper> }

pub fn Wrapping.new(destination: TownId) -> Wrapping { Wrapping { destination, layers: [] } }

// Already wrapped for a place inside these countries. `address` is as for `adjust`.
pub fn Wrapping.inside(
  countries: [CountryId],
  destination: TownId,
  address: pure fn(CountryId, TownId) -> TownId,
) -> Wrapping {
  claim result.destination == destination
  claim result.layers.map(layer => layer.country) == countries

  var wrapping = Wrapping(destination)
  while wrapping.adjust(countries, address) is not none {}

  wrapping
}

// The address that can be seen from outside, which is all that a junction reads.
pub fn Wrapping.label(self) -> TownId {
  claim if @layers.is_empty() { result == @destination }
  claim if @layers.size > 0 { result == @layers[@layers.size - 1].label }

  @layers.last()?.label else @destination
}

// Whose wrappers these are, from the innermost to the outermost.
pub fn Wrapping.countries(self) -> List<CountryId> { @layers.map(layer => layer.country) }

// Whether these are just the wrappers for a place inside these countries, from largest to smallest.
pub fn Wrapping.suits(self, countries: [CountryId]) -> Bool {
  claim result == (@layers.map(layer => layer.country) == countries)

  @layers.size == countries.size and @can_stay_on_in(countries)
}

fn Wrapping.can_stay_on_in(self, countries: [CountryId]) -> Bool {
  claim result
    == (@layers.size <= countries.size
      and every depth in 0..@layers.size { @layers[depth].country == countries[depth] })

  if @layers.size > countries.size { return false }
  for depth, layer in @layers {
    if layer.country != countries[depth] { return false }
  }

  true
}

pub type Change = wrapped(Wrapper) | unwrapped(Wrapper)

// Takes one step toward the wrappers that suit `countries`, or returns none if they already do.
// `address` writes a new wrapper's label, given its country and the label that it will cover.
pub fn Wrapping.adjust(
  edit self,
  countries: [CountryId],
  address: pure fn(CountryId, TownId) -> TownId,
) -> Change? {
  claim @destination == old @destination
  claim (result is none) == (old self).suits(countries)
  claim match result {
    some(:wrapped(wrapper)) => @layers == old @layers + [wrapper]
    some(:unwrapped(wrapper)) => old @layers == @layers + [wrapper]
    none => @layers == old @layers
  }

  // A wrapper goes on only for the next country in, and none comes off while they all belong.
  claim if result is some(:wrapped(_)) { @can_stay_on_in(countries) }
  claim if result is some(:unwrapped(_)) { not (old self).can_stay_on_in(countries) }

  if not @can_stay_on_in(countries) { return :unwrapped(try @layers.pop()) }

  country = try countries.get(@layers.size)
  wrapper = Wrapper { country, label: address(country, @label()) }
  @layers.push(wrapper)
  :wrapped(wrapper)
}

// Rewrites the labels after the map has changed. Every wrapper stays where it is.
pub fn Wrapping.relabel(
  edit self,
  destination: TownId,
  address: pure fn(CountryId, TownId) -> TownId,
) {
  claim @destination == destination and @layers.size == old @layers.size
  claim every depth in 0..@layers.size { @layers[depth].country == old @layers[depth].country }

  @destination = destination
  var beneath = destination
  for edit layer in @layers {
    layer.label = address(layer.country, beneath)
    beneath = layer.label
  }
}
