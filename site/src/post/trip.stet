// One parcel's journey from its sender to its receiver, a tick at a time.
import ../map/network { Network }
import ../map/sizes
import ../map/way { Way }
import ../rules/ids { CountryId, TownId }
import ../rules/parcel { Parcel, Piece, Span, Turn, countries_on, is_a_step }
import ../rules/wrapping { Change, Wrapping }
import ./redraws
import ./story
import ./ticks

// Each of a town's chores takes this many ticks, so that there's time to see it.
pub const chore_ticks = 26

// A town sends a piece again this many ticks after it was dropped.
pub const resend_ticks = 180

pub type TripId = distinct Int

pub type Stage =
  | in_town
  | stranded
  | queuing(next: TownId)
  | crossing(next: TownId)
  | opening
  | delivered

// A piece as it was just before it was split, and the width of the road that it didn't fit.
// `countries` has those whose wrappers it wore, from the inside out.
pub data Cut { letters: List<u8>, countries: List<CountryId>, thickness: Int, width: Int }

// A junction that reads a parcel sees the wrapper of `country`, or the contents if that's none. A
// copy starts in the wrappers of `countries`. Pieces that went back have no `arrivals`.
pub type Event =
  | changed(piece: Int, change: Change)
  | was_read(junction: TownId, country: CountryId?, label: TownId, next: TownId)
  | split(piece: Int, cut: Cut)
  | dropped(piece: Int, span: Span, next: TownId)
  | put_back(piece: Int, span: Span, next: TownId)
  | resent(piece: Int, span: Span, town: TownId, countries: List<CountryId>)
  | rejoined(town: TownId, pieces: Int, arrivals: List<Span>)
  | delivered(town: TownId, letters: List<u8>)

// `town` is where the parcel is, or the town that it last left. `queued_at` is the tick at which it
// joined the line for its present road. `arrivals` has the pieces that have finished that road, in
// the order that they did.
pub type Trip {
  pub readonly id: TripId,
  pub readonly parcel: Parcel,
  pub readonly origin: TownId,
  pub readonly town: TownId,
  pub readonly stage: Stage = :in_town,
  pub readonly queued_at: Int = 0,
  pub readonly events: List<Event> = [],
  arrivals: List<Span> = [],
  effort: Int = 0,
}
  // Nobody receives anything but the message that was sent, and nothing is split needlessly.
  claim every event in @events {
    match event {
      :delivered(_, letters) => letters == @parcel.message
      :split(_, cut) => cut.thickness > cut.width
      else => true
    }
  }
  // The letters and wrappers that a split tells of add up to the thickness that it gives.
  claim every event in @events {
    if event is :split(_, cut) { cut.letters.size + 5 * cut.countries.size == cut.thickness }
  }
  // Over the whole journey, each piece's wrappers came off in the reverse of the order that they
  // went on, and the events add up to the pieces that the parcel really has.
  claim story.retell(@parcel.message, @events) == some(@parcel.bundles())
  // There has been just one copy for each drop, apart from those that were taken back or are
  // still owed.
  claim @events.count(event => event is :dropped(_, _, _))
    == @events.count(event => event is :resent(_, _, _, _))
      + @events.count(event => event is :put_back(_, _, _))
      + @parcel.bundles().count(bundle => bundle.is_lost)
  // A parcel is in pieces, or missing any, only between setting out on a road and rejoining.
  claim @stage is :crossing(_) or @parcel.is_whole()
  claim @stage is :crossing(_) or @parcel.pieces[0].presence == :present
  // Every road is begun at its start, and with no chore half done.
  claim @stage is :crossing(_) or @parcel.pieces[0].pace == 0
  claim if @stage is :queuing(_) { @effort == 0 }
  // A trip is over only once its receiver has opened the message.
  claim if @stage is :delivered { @events.last() == :delivered(@town, @parcel.message) }
  // It's always the same parcel, and what has been told of it is never taken back.
  claim every method {
    @id == old @id
      and @origin == old @origin
      and @parcel.message == old @parcel.message
      and @events.size >= old @events.size
      and @events[..old @events.size] == old @events
  }

pub fn Trip.new(id: TripId, message: [u8], from: TownId, to: TownId) -> Trip {
  claim result.id == id and result.parcel.message == message and result.stage == :in_town
  claim result.origin == from and result.town == from and result.wrapping().destination == to

  Trip { id, parcel: Parcel(message, to), origin: from, town: from }
}

// The wrapping of the parcel, or of its leading piece.
pub fn Trip.wrapping(self) -> read Wrapping {
  claim result == @parcel.pieces[0].wrapping

  @parcel.pieces[0].wrapping
}

// How far each piece that's still between two towns has gone.
pub fn Trip.paces_on_road(self, network: Network) -> List<Int> {
  :crossing(next) = @stage else return []
  way = network.way(@town, next) else panic("a parcel is called back when its road goes")
  @parcel.pieces.filter_map(piece => if piece.is_on_road(way.paces) {
    Int(piece.pace)
  } else {
    none
  })
}

pub spec fn Trip.let_onto_road(self) -> Trip {
  if @stage is :queuing(next) { Trip { ..self, stage: :crossing(next) } } else { self }
}

pub fn Trip.set_out(edit self) {
  claim identical(self, (old self).let_onto_road())

  if @stage is :queuing(next) { @stage = :crossing(next) }
}

pub spec fn Trip.can_drop(self, index: Int, network: Network) -> Bool {
  @stage is :crossing(next)
    and network.way(@town, next) is some(way)
    and @parcel.pieces.get(index) is some(piece)
    and piece.presence == :present
    and piece.pace < way.paces
}

// Loses a piece, if it's on a road. `number` counts the drops of all parcels.
pub fn Trip.drop_piece(edit self, index: Int, network: Network, tick: Int, number: Int) -> Bool {
  claim result == (old self).can_drop(index, network)
  claim if result {
    is_dropped(old self, self, index, Turn { tick: tick + resend_ticks, drop: number })
  } else {
    identical(self, old self)
  }

  :crossing(next) = @stage else return false
  way = network.way(@town, next) else panic("a parcel is called back when its road goes")
  if not @parcel.pieces[index].is_on_road(way.paces) { return false }

  @events.push(:dropped(index, @parcel.span_of(index), next))
  @parcel.lose(index, Turn { tick: tick + resend_ticks, drop: number })
  true
}

// Takes back the drop of a piece that's still lost. Its road may have been shortened meanwhile.
pub fn Trip.put_back(edit self, index: Int, network: Network) {
  claim is_put_back(old self, self, index, network)

  :crossing(next) = @stage else panic("a piece is lost only while its parcel is crossing")
  way = network.way(@town, next) else panic("a parcel is called back when its road goes")
  span = @parcel.span_of(index)
  @events.push(:put_back(index, span, next))
  @parcel.put_back(index)
  if @parcel.pieces[index].pace >= way.paces { @arrivals.push(span) }
}

// `others` has the paces of other parcels' pieces on the same road. `leaving` is the piece whose
// turn it is to set out, if any.
pub fn Trip.step(edit self, network: Network, tick: Int, others: [Int], leaving: Int? = none) {
  // However long a parcel waits in line, it isn't split, and doesn't lose its place.
  claim if old @stage is :queuing(_) {
    @parcel.pieces.size == old @parcel.pieces.size
      and @stage == old @stage
      and @queued_at == old @queued_at
  }

  // Nor is it split in the tick in which it sets out.
  claim if old @stage is :crossing(_)
      and old @effort == 0
      and old @parcel.pieces[0].pace == 0
      and old @parcel.is_whole() {
    @parcel.is_whole() and @stage == old @stage and @queued_at == old @queued_at
  }

  claim ticks.is_sorted_by_its_outside(old self, self, network, tick)
  claim ticks.splits_only_what_wont_fit(old self, self, network)
  claim ticks.travels_fairly(old self, self, network)
  claim ticks.wrappers_follow(old self, self, network, tick % chore_ticks == 0)
  claim ticks.copies_keep_time(old self, self, network, tick)

  if @stage is :crossing(junction) { @tend_copies(junction, network, tick, leaving) }

  // This goes by the clock and not by `effort`, which a split or a rejoining may be using.
  if tick % chore_ticks == 0 { @adjust_waiting(network) }

  match @stage {
    :in_town => if @finishes_chore() { @sort(network, tick) }
    :crossing(next) => @cross(network, next, others)
    :opening => if @finishes_chore() { @unpack(network) }
    :queuing(_) | :stranded | :delivered => {}
  }
}

fn Trip.tend_copies(edit self, next: TownId, network: Network, tick: Int, leaving: Int?) {
  proved require @stage == :crossing(next)

  claim only_copied(old self, self, @town, network)
  claim every k, was in old @parcel.pieces {
    piece = @parcel.pieces[k]
    ticks.keeps_time(was, piece, tick)
      and countries_on(piece)
        == if was.presence is :lost(_, _) and piece.presence is :in_line(_) {
          network.countries_of(@town)
        } else {
          countries_on(was)
        }
  }

  if leaving is some(index) { @parcel.let_out(index) }
  @send_again(@town, next, network, tick)
}

// Has a town make the copies that are due by this tick, in the order of their drops. `junction` is
// the next town to read them.
fn Trip.send_again(edit self, town: TownId, junction: TownId, network: Network, tick: Int) {
  claim only_copied(old self, self, town, network)
  claim every k, was in old @parcel.pieces {
    if was.is_owed_by(tick) {
      is_copy(was, @parcel.pieces[k], network.countries_of(town))
    } else {
      @parcel.pieces[k] == was
    }
  }

  while @parcel.first_owed(tick) is some(index) {
    invariant every k, was in old @parcel.pieces {
      @parcel.pieces[k] == was
        or (was.is_owed_by(tick) and is_copy(was, @parcel.pieces[k], network.countries_of(town)))
    }

    @copy_piece(index, town, junction, network)
  }
}

fn Trip.copy_piece(edit self, index: Int, town: TownId, junction: TownId, network: Network) {
  proved require 0 <= index < @parcel.pieces.size and @parcel.pieces[index].presence is :lost(_, _)

  claim only_copied(old self, self, town, network)
  claim is_copy(old @parcel.pieces[index], @parcel.pieces[index], network.countries_of(town))
  claim every k, was in old @parcel.pieces { k == index or @parcel.pieces[k] == was }

  countries = network.countries_of(town)
  wrapping = Wrapping.inside(
    countries,
    @wrapping().destination,
    (country, beneath) => network.label_for(country, junction, beneath),
  )

  @events.push(:resent(index, @parcel.span_of(index), town, countries))
  @parcel.copy_lost(index, wrapping)
}

// Takes a parcel or a copy that's in line, or each piece that's waiting for its fellows, one
// wrapper nearer to those of the town that it's in.
fn Trip.adjust_waiting(edit self, network: Network) {
  claim only_rewrapped(old self, self)
  claim every k, was in old @parcel.pieces { @parcel.pieces[k].pace == was.pace }
  claim every k, was in old @parcel.pieces {
    if is_waiting(was, old self, network) {
      ticks.follows(was, @parcel.pieces[k], old self, network, true)
    } else {
      @parcel.pieces[k] == was
    }
  }

  match @stage {
    :queuing(next) => _ = @adjust(0, network.countries_of(@town), network, next)
    :crossing(next) => {
      way = network.way(@town, next) else panic("a parcel is called back when its road goes")
      for index in 0..@parcel.pieces.size {
        invariant every k, was in old @parcel.pieces {
          if k < index and was.presence is :in_line(_) {
            is_a_step(was, @parcel.pieces[k], network.countries_of(@town))
          } else if k < index and was.pace >= way.paces and not (old self).parcel.is_whole() {
            is_a_step(was, @parcel.pieces[k], network.countries_of(next))
          } else {
            @parcel.pieces[k] == was
          }
        }

        if @parcel.pieces[index].presence is :in_line(_) {
          _ = @adjust(index, network.countries_of(@town), network, next)
        } else if @parcel.pieces[index].pace >= way.paces and not @parcel.is_whole() {
          _ = @adjust(index, network.countries_of(next), network, next)
        }
      }
    }
    else => {}
  }
}

fn Trip.finishes_chore(edit self) -> Bool {
  proved require @stage is not :queuing(_)

  @effort = (@effort + 1) % chore_ticks
  @effort == 0
}

// A town first sees that the parcel is wrapped for where it stands, and then reads the outside.
fn Trip.sort(edit self, network: Network, tick: Int) {
  proved require @stage == :in_town and @effort == 0

  if @adjust(0, network.countries_of(@town), network, @town) { return }

  label = @wrapping().label()
  if label == @town {
    @stage = :opening
  } else if network.next_town(@town, label) is some(next) {
    @events.push(:was_read(@town, @wrapping().layers.last()?.country, label, next))
    (@stage, @queued_at) = (:queuing(next), tick)
  } else {
    @stage = :stranded
  }
}

fn Trip.cross(edit self, network: Network, next: TownId, others: [Int]) {
  proved require @stage == :crossing(next)

  claim ticks.splits_only_what_wont_fit(old self, self, network)
  claim ticks.travels_fairly(old self, self, network)
  claim ticks.wrappers_follow(old self, self, network, false)
  claim ticks.drops_nothing(old self, self, old @town, network)
  claim every n in old @events.size..@events.size { @events[n] is not :resent(_, _, _, _) }
  claim every index, piece in @parcel.pieces {
    ticks.source_of(index, old self, self) is some(was) and piece.presence == was.presence
  }

  way = network.way(@town, next) else panic("a parcel is called back when its road goes")
  if @parcel.pieces.all(piece => piece.pace >= way.paces) { return @arrive(next, way) }

  @move_pieces(way, network, next, others)
  note_arrivals(edit @arrivals, @parcel, way)
  @split_if_stuck(way)
}

// Pieces that finish together, as they do when a drag shortens the road, go by number.
fn note_arrivals(edit arrivals: List<Span>, parcel: Parcel, way: Way) {
  for span in parcel.spans_where(piece => piece.pace >= way.paces) {
    if not arrivals.has(span) { arrivals.push(span) }
  }
}

fn Trip.move_pieces(edit self, way: Way, network: Network, next: TownId, others: [Int]) {
  proved require @stage == :crossing(next)

  claim only_rewrapped(old self, self)
  claim every k, was in old @parcel.pieces { has_moved(was, @parcel.pieces[k], way) }

  var moved = others.list()
  for index in 0..@parcel.pieces.size {
    if not @parcel.pieces[index].is_on_road(way.paces) { continue }

    pace = @parcel.pieces[index].pace
    countries = way.countries_at(pace)
    _ = @adjust(index, countries, network, next)
    if has_headway(pace, moved, @parcel.pieces[index + 1..], way) {
      @parcel.advance(index, way.width, countries)
    }

    moved.push(@parcel.pieces[index].pace)
  }
}

// Whether the road is clear in front of a piece. `later` has its fellows with later numbers, which
// let it go first if they've just been cut from it, and `taken` has the paces of all the rest.
fn has_headway(pace: Int, taken: [Int], later: [Piece], way: Way) -> Bool {
  reach = pace + sizes.headway(way.width)
  not taken.any(other => pace <= other <= reach)
    and not later.any(other => pace < other.pace <= reach and other.pace < way.paces)
}

// A piece that still has wrappers to shed isn't stuck, since it may fit without them.
fn Trip.split_if_stuck(edit self, way: Way) {
  proved require @stage is :crossing(_)

  claim every index, piece in @parcel.pieces {
    ticks.source_of(index, old self, self) is some(was)
      and piece.pace == was.pace
      and piece.wrapping == was.wrapping
      and piece.presence == was.presence
  }

  index = @parcel.pieces.find_where(
    piece => piece.is_on_road(way.paces)
      and not piece.fits(way.width)
      and piece.wrapping.suits(way.countries_at(piece.pace))
  ) else return
  if not @finishes_chore() { return }

  stuck = @parcel.pieces[index]
  cut = Cut {
    letters: stuck.letters,
    countries: stuck.wrapping.countries(),
    thickness: stuck.thickness(),
    width: way.width,
  }

  if @parcel.split(index, way.width) { @events.push(:split(index, cut)) }
}

fn Trip.arrive(edit self, town: TownId, way: Way) {
  proved require @stage == :crossing(town)
  proved require every piece in @parcel.pieces { piece.pace >= way.paces }

  pieces = @parcel.pieces.size
  if pieces > 1 and not @finishes_chore() { return }
  if not @parcel.rejoin(way.paces) { return }
  if pieces > 1 { @events.push(:rejoined(town, pieces, @arrivals)) }
  (@town, @stage, @arrivals) = (town, :in_town, [])
}

fn Trip.unpack(edit self, network: Network) {
  proved require @stage == :opening

  if @adjust(0, [], network, @town) { return }
  letters = @parcel.open() else panic("a parcel in a town is whole, and this one is now bare")
  @events.push(:delivered(@town, letters))
  @stage = :delivered
}

// Puts on or takes off one wrapper, if that's needed. `junction` is the next town to read it.
fn Trip.adjust(
  edit self,
  index: Int,
  countries: [CountryId],
  network: Network,
  junction: TownId,
) -> Bool {
  proved require @stage is not :delivered and @parcel.pieces[index].presence is not :lost(_, _)

  claim only_rewrapped(old self, self)
  claim result == (countries_on(old @parcel.pieces[index]) != countries)
  claim is_a_step(old @parcel.pieces[index], @parcel.pieces[index], countries)
  claim every k, was in old @parcel.pieces {
    @parcel.pieces[k].pace == was.pace and (k == index or @parcel.pieces[k] == was)
  }

  change = @parcel.adjust(
    index,
    countries,
    (country, beneath) => network.label_for(country, junction, beneath),
  ) else return false
  @events.push(:changed(index, change))
  true
}

// Carries on in a map that has changed from `former`. `heir` gives the town that takes over from
// one that has gone, or else the same town. If the road has gone, its pieces go back to the town
// they left.
pub fn Trip.adapt(edit self, former: Network, network: Network, heir: pure fn(TownId) -> TownId) {
  proved require @stage is not :delivered

  claim @stage is not :delivered
  claim redraws.is_lawful(old self, self, former, network)
  claim @wrapping().destination == heir((old self).wrapping().destination)
  claim @town == old @town or @town == heir(old @town)
  claim if @stage == :in_town { @town == heir(old @town) }

  destination = heir(@wrapping().destination)
  var junction = heir(@town)
  if @stage is :crossing(next) and network.way(@town, next) is some(way) {
    former_way = former.way(@town, next) else panic("a parcel is called back when its road goes")
    @parcel.move_road_end(former_way.paces, way.paces)
    note_arrivals(edit @arrivals, @parcel, way)
    junction = next
  } else if not @can_keep_waiting(network, destination) {
    @call_back(junction, network)
  } else if @stage is :queuing(next) {
    junction = next  // This town has already read it.
  }

  @parcel.relabel(destination, (country, beneath) => network.label_for(country, junction, beneath))
}

// Brings the parcel to a town at once, to be sorted afresh, with a copy of each piece that's
// lost. Its pieces may be on both sides of a border, so the others are first wrapped as the leading
// one is.
fn Trip.call_back(edit self, town: TownId, network: Network) {
  proved require @stage is not :delivered

  claim @town == town and @stage == :in_town
  claim redraws.keeps_leading_wrappers(old self, self, network)
  claim ticks.drops_nothing(old self, self, town, network)
  claim every n in old @events.size..@events.size { @events[n] is not :split(_, _) }

  @send_again(town, town, network, Int.max_value())
  spec copied = self
  (pieces, countries) = (@parcel.pieces.size, @wrapping().countries())
  for index in 1..pieces {
    invariant only_rewrapped(copied, self)
    invariant every k in 0..index { countries_on(@parcel.pieces[k]) == countries }

    while @adjust(index, countries, network, town) {
      invariant only_rewrapped(copied, self)
      invariant every k in 0..index { countries_on(@parcel.pieces[k]) == countries }
    }
  }

  if @parcel.rejoin(0) and pieces > 1 { @events.push(:rejoined(town, pieces, [])) }
  (@town, @stage, @arrivals) = (town, :in_town, [])
}

fn Trip.can_keep_waiting(self, network: Network, destination: TownId) -> Bool {
  match @stage {
    :queuing(next) if network.way(@town, next) is not none => {
      // The road that it needs depends on the label that it will show once it's rightly wrapped.
      var label = destination
      for depth, country in network.countries_of(@town) {
        invariant label == redraws.outermost_label(
          network.countries_of(@town)[..depth],
          @town,
          destination,
          network,
        )

        label = network.label_for(country, @town, label)
      }

      network.next_town(@town, label) == next
    }
    :opening => @town == destination
    else => false
  }
}

// The trip is at the same stage, each piece has the same letters and is no more or less missing,
// and any new event is a wrapper's.
spec fn only_rewrapped(before: Trip, after: Trip) -> Bool {
  after.town == before.town
    and after.stage == before.stage
    and after.queued_at == before.queued_at
    and after.effort == before.effort
    and after.parcel.pieces.size == before.parcel.pieces.size
    and every k, was in before.parcel.pieces {
      after.parcel.pieces[k].letters == was.letters
        and after.parcel.pieces[k].presence == was.presence
    }
    and every n in before.events.size..after.events.size { after.events[n] is :changed(_, _) }
}

// The trip is at the same stage, each piece has the same letters and pace, and any new event is a
// copy that this town made.
spec fn only_copied(before: Trip, after: Trip, sender: TownId, network: Network) -> Bool {
  after.town == before.town
    and after.stage == before.stage
    and after.queued_at == before.queued_at
    and after.effort == before.effort
    and after.parcel.pieces.size == before.parcel.pieces.size
    and every k, was in before.parcel.pieces {
      after.parcel.pieces[k].letters == was.letters and after.parcel.pieces[k].pace == was.pace
    }
    and every n in before.events.size..after.events.size {
      after.events[n] is :resent(_, _, town, countries)
        and town == sender
        and countries == network.countries_of(town)
    }
}

spec fn is_copy(was: Piece, piece: Piece, countries: [CountryId]) -> Bool {
  was.presence is :lost(turn, _)
    and piece.presence == :in_line(turn)
    and countries_on(piece) == countries
}

// Just this piece is lost, with its copy due at that turn, and the story tells of it.
pub spec fn is_dropped(before: Trip, after: Trip, index: Int, turn: Turn) -> Bool {
  after.town == before.town
    and after.stage == before.stage
    and after.queued_at == before.queued_at
    and after.effort == before.effort
    and after.arrivals == before.arrivals
    and after.parcel.pieces.size == before.parcel.pieces.size
    and every k, was in before.parcel.pieces {
      after.parcel.pieces[k]
        == if k == index { Piece { ..was, pace: 0, presence: :lost(turn, was.pace) } } else { was }
    }
    and after.events.size == before.events.size + 1
    and after.events.last() is some(:dropped(piece, _, _))
    and piece == index
}

// Just this lost piece is back where it was dropped, as it was, and the story tells of it.
pub spec fn is_put_back(before: Trip, after: Trip, index: Int, network: Network) -> Bool {
  after.id == before.id
    and after.town == before.town
    and after.stage == before.stage
    and after.queued_at == before.queued_at
    and after.effort == before.effort
    and after.parcel.pieces.size == before.parcel.pieces.size
    and before.parcel.pieces.get(index) is some(lost)
    and lost.presence is :lost(_, pace)
    and before.stage is :crossing(next)
    and network.way(before.town, next) is some(way)
    and (pace >= way.paces or after.arrivals == before.arrivals)
    and every k, was in before.parcel.pieces {
      after.parcel.pieces[k]
        == if k == index { Piece { ..was, pace, presence: :present } } else { was }
    }
    and after.events.size == before.events.size + 1
    and after.events.last() is some(:put_back(piece, _, _))
    and piece == index
}

// Dropping a piece and putting it straight back changes nothing but the story.
pub proof fn putting_back_undoes_a_drop(
  before: Trip,
  dropped: Trip,
  after: Trip,
  index: Int,
  turn: Turn,
  network: Network,
) {
  require before.can_drop(index, network), is_dropped(before, dropped, index, turn)
  require is_put_back(dropped, after, index, network)

  claim after.parcel.pieces == before.parcel.pieces and after.arrivals == before.arrivals
  claim after.town == before.town and after.stage == before.stage
  claim after.queued_at == before.queued_at and after.effort == before.effort
}

spec fn is_waiting(piece: Piece, trip: Trip, network: Network) -> Bool {
  match trip.stage {
    :queuing(_) => true
    :crossing(next) => piece.presence is :in_line(_)
      or (network.way(trip.town, next) is some(way) and piece.pace >= way.paces)
    else => false
  }
}

spec fn has_moved(was: Piece, piece: Piece, way: Way) -> Bool {
  if was.presence != :present or was.pace >= way.paces { return piece == was }
  ticks.moves_fairly(was, piece, way) and is_a_step(was, piece, way.countries_at(was.pace))
}
