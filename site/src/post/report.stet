// One parcel's state and story, in words.
import ../map/atlas { Atlas }
import ../map/kinds { Hue }
import ../rules/ids { CountryId, TownId }
import ../rules/parcel { Span }
import ./service { Service }
import ./trip { Cut, Event, Trip }

// A hue is none if its country has been erased.
pub data Layer { hue: Hue?, label: Text }

pub data PieceReport {
  letters: Text,
  numbers: Text,
  hues: List<Hue?>,
  thickness: Int,
  is_missing: Bool,
}

// `layers` and `hues` run from the outermost in, and `story` from the newest back. `width` is that
// of the road that the parcel is on or waiting for.
pub data Report {
  message: Text,
  destination: Text,
  status: Text,
  layers: List<Layer>,
  pieces: List<PieceReport>,
  width: Int?,
  story: List<Text>,
}

pub fn Report.new(trip: Trip, service: Service) -> Report {
  atlas = service.atlas
  Report {
    message: trip.parcel.message.utf8_lossy(),
    destination: name_of(atlas, trip.wrapping().destination),
    status: status_of(trip, service),
    layers: trip.wrapping().layers.reversed().map(layer => Layer {
      hue: hue_of(atlas, layer.country),
      label: name_of(atlas, layer.label),
    }),
    pieces: List.filled_by(trip.parcel.pieces.size, index => piece_of(trip, index, atlas)),
    width: if trip.stage is :queuing(next) | :crossing(next) {
      service.network.way(trip.town, next)?.width
    } else {
      none
    },
    story: trip.events.filter_map(event => tell(event, trip.parcel.message, atlas)).reversed()
      + ["Posted in {name_of(atlas, trip.origin)}."],
  }
}

fn piece_of(trip: Trip, index: Int, atlas: Atlas) -> PieceReport {
  piece = trip.parcel.pieces[index]
  PieceReport {
    letters: piece.letters.utf8_lossy(),
    numbers: numbers_of(trip.parcel.span_of(index)),
    hues: piece.wrapping.layers.reversed().map(layer => hue_of(atlas, layer.country)),
    thickness: piece.thickness(),
    is_missing: piece.is_missing(),
  }
}

fn numbers_of(span: Span) -> Text {
  if span.first == span.last { "{span.first}" } else { "{span.first}–{span.last}" }
}

fn status_of(trip: Trip, service: Service) -> Text {
  here = name_of(service.atlas, trip.town)
  match trip.stage {
    :in_town => "Being sorted in {here}"
    :stranded => "Stuck in {here}, with no road onward"
    :queuing(next) => "Waiting for the road to {name_of(service.atlas, next)}"
    :crossing(next) => progress_of(trip, next, service)
    :opening => "Being unwrapped in {here}"
    :delivered => "Delivered to {here}"
  }
}

fn progress_of(trip: Trip, next: TownId, service: Service) -> Text {
  missing = trip.parcel.spans_where(piece => piece.is_missing())
  if not missing.is_empty() { return "Missing {missing.map(numbers_of).join(", ")}" }

  way = service.network.way(trip.town, next)
    else panic("a parcel is called back when its road goes")
  (pieces, there) = (trip.parcel.pieces[..], name_of(service.atlas, next))
  arrived = pieces.count(piece => piece.pace >= way.paces)
  if pieces.any(piece => piece.pace < way.paces and not piece.fits(way.width)) {
    return "Too thick for the road to {there}"
  }

  if arrived > 0 and pieces.size > 1 { return "{arrived} of {pieces.size} pieces in {there}" }
  "On the road to {there}"
}

// Only the first piece's wrappers are told of as they go on and come off. The rest cross the same
// borders unless the map is changed between them, so a split names the wrappers of its own piece.
fn tell(event: Event, message: [u8], atlas: Atlas) -> Text? {
  match event {
    :changed(0, :wrapped(wrapper)) => "Put on {wrapper_of(atlas, wrapper.country)}."
    :changed(0, :unwrapped(wrapper)) => "Took off {wrapper_of(atlas, wrapper.country)}."
    :changed(_, _) => none
    :was_read(junction, country, label, _) => {
      outside = country.map(id => wrapper_of(atlas, id)) else "the bare parcel"
      "{name_of(atlas, junction)} read {outside}: to {name_of(atlas, label)}."
    }
    :split(_, cut) => tell_split(cut, atlas)
    :dropped(_, span, next) =>
      "{quoted(span, message)} was dropped on the road to {name_of(atlas, next)}."
    :put_back(_, span, next) =>
      "{quoted(span, message)} was put back on the road to {name_of(atlas, next)}."
    :resent(_, span, town, _) => "{name_of(atlas, town)} sent {quoted(span, message)} again."
    :rejoined(town, pieces, arrivals) =>
      "{pieces} pieces rejoined in {name_of(atlas, town)}{tell_disorder(arrivals)}."
    :delivered(town, letters) => "{name_of(atlas, town)} opened “{letters.utf8_lossy()}”."
  }
}

fn tell_disorder(arrivals: [Span]) -> Text {
  if arrivals == arrivals.sorted_by(span => span.first) { return "" }
  ", after arriving as {arrivals.map(numbers_of).join(", ")}"
}

fn quoted(span: Span, message: [u8]) -> Text {
  "“{message[span.first - 1..span.last].utf8_lossy()}” ({numbers_of(span)})"
}

fn tell_split(cut: Cut, atlas: Atlas) -> Text {
  wrappers = listed(cut.countries.reversed().map(country => title_of(atlas, country)))
  "Split “{cut.letters.utf8_lossy()}”, wrapped by {wrappers}, "
    + "since {cut.thickness} won't fit in {cut.width}."
}

fn listed(names: [Text]) -> Text {
  if names.size <= 2 { return names.join(" and ") }
  "{names[..names.size - 1].join(", ")} and {names[names.size - 1]}"
}

expect listed(["Coral", "Teal", "Saffron"]) == "Coral, Teal and Saffron"

fn name_of(atlas: Atlas, town: TownId) -> Text { atlas.towns.get(town)?.name else "a lost town" }

fn hue_of(atlas: Atlas, country: CountryId) -> Hue? { atlas.countries.get(country)?.hue }

fn title_of(atlas: Atlas, country: CountryId) -> Text {
  hue_of(atlas, country)?.title else "a lost country"
}

fn wrapper_of(atlas: Atlas, country: CountryId) -> Text { "{title_of(atlas, country)}'s wrapper" }
