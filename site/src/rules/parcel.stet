// A message on its way, in one piece or in several.
import ./ids { CountryId, TownId }
import ./wrapping { Change, Wrapping }

// Thickness is measured in letters, and so is the width of a road.
pub const wrapper_thickness = 5

// A place in the line for a road: the tick of joining it, and for a copy, the number of its drop.
// Drops are numbered from 1.
pub data Turn { tick: Int, drop: Int = 0 }

// A dropped piece is `lost` until its copy is made, and that's `in_line` until it sets out. A
// lost piece has the pace at which it was dropped, in case it's put back.
pub type Presence = present | lost(turn: Turn, pace: Size) | in_line(Turn)

// `pace` is how many paces the piece has gone along its road. A lost piece is just a record of what
// was lost.
pub data Piece {
  letters: List<u8>,
  wrapping: Wrapping,
  pace: Size = 0,
  presence: Presence = :present,
}

pub fn Piece.is_missing(self) -> Bool { @presence != :present }

pub fn Piece.is_owed_by(self, tick: Int) -> Bool {
  @presence is :lost(turn, _) and turn.tick <= tick
}

// Whether it's out on a road of this many paces, and hasn't finished it.
pub fn Piece.is_on_road(self, paces: Int) -> Bool {
  claim result == (@presence == :present and @pace < paces)

  not @is_missing() and @pace < paces
}

pub fn Piece.thickness(self) -> Int {
  claim result == @letters.size + 5 * @wrapping.layers.size

  @letters.size + wrapper_thickness * @wrapping.layers.size
}

pub fn Piece.fits(self, width: Int) -> Bool { @thickness() <= width }

// A piece's numbers: the places of its first and last letters in the message, counting from 1.
pub data Span { first: Int, last: Int }

// How many letters can go down a road of this width inside this many wrappers.
pub fn room(width: Int, wrappers: Int) -> Int { width - wrapper_thickness * wrappers }

// `message` is a record of what was sent. What's delivered is put together from the pieces.
pub type Parcel { pub readonly message: List<u8>, pub readonly pieces: List<Piece> }
  // Every letter is in exactly one piece, and they're in order.
  claim letters_in(@pieces) == @message
  claim @pieces.size >= 1
  // A copy has the whole road to go.
  claim every piece in @pieces { piece.presence == :present or piece.pace == 0 }

spec fn letters_in(pieces: [Piece]) -> [u8] { pieces.flat_map(piece => piece.letters) }

pub spec fn countries_on(piece: Piece) -> [CountryId] {
  piece.wrapping.layers.map(layer => layer.country)
}

// Whether a piece has come one wrapper nearer to those of these countries, or already had them.
// The outermost comes off if any is wrong, and otherwise the next country's goes on.
pub spec fn is_a_step(was: Piece, piece: Piece, countries: [CountryId]) -> Bool {
  worn = countries_on(was)
  if worn.size > countries.size or worn != countries[..worn.size] {
    return countries_on(piece) == worn[..worn.size - 1]
  }

  countries_on(piece) == countries[..min(worn.size + 1, countries.size)]
}

// A piece as its story tells of it: its letters, whose wrappers it wears from the inside out, and
// whether a copy of it is owed.
pub spec data Bundle { letters: [u8], countries: [CountryId], is_lost: Bool = false }

pub spec fn Parcel.bundles(self) -> [Bundle] {
  @pieces.map(piece => Bundle {
    letters: piece.letters,
    countries: countries_on(piece),
    is_lost: piece.presence is :lost(_, _),
  })
}

pub fn Parcel.new(message: [u8], destination: TownId) -> Parcel {
  claim result.message == message and result.is_whole()

  Parcel { message, pieces: [Piece { letters: message, wrapping: Wrapping(destination) }] }
}

pub fn Parcel.is_whole(self) -> Bool {
  claim result == (@pieces.size == 1)

  @pieces.size == 1
}

pub fn Parcel.span_of(self, index: Int) -> Span {
  require 0 <= index < @pieces.size

  claim @message[result.first - 1..result.last] == @pieces[index].letters
  claim result.first == 1 + @bundles()[..index].sum(bundle => bundle.letters.size)
  claim result.last == result.first + @pieces[index].letters.size - 1

  before = @pieces[..index].sum(piece => piece.letters.size)
  prove before == letters_in(@pieces[..index]).size

  // The message is the letters before this piece, then its own, and then the rest.
  prove @pieces == @pieces[..index] + [@pieces[index]] + @pieces[index + 1..]
  prove @message
    == letters_in(@pieces[..index]) + @pieces[index].letters + letters_in(@pieces[index + 1..])
  Span { first: before + 1, last: before + @pieces[index].letters.size }
}

pub fn Parcel.spans_where(self, is_wanted: pure fn(Piece) -> Bool) -> List<Span> {
  var spans = List<Span>()
  for index, piece in @pieces {
    if is_wanted(piece) { spans.push(@span_of(index)) }
  }

  spans
}

// Puts one wrapper on a piece or takes one off, as Wrapping.adjust does.
pub fn Parcel.adjust(
  edit self,
  index: Int,
  countries: [CountryId],
  address: pure fn(CountryId, TownId) -> TownId,
) -> Change? {
  spec before = old @pieces[index].wrapping.layers
  claim match result {
    some(:wrapped(wrapper)) => @pieces[index].wrapping.layers == before + [wrapper]
    some(:unwrapped(wrapper)) => before == @pieces[index].wrapping.layers + [wrapper]
    none => @pieces[index].wrapping.layers == before
  }

  claim (result is none) == (countries_on(old @pieces[index]) == countries)
  claim is_a_step(old @pieces[index], @pieces[index], countries)
  claim every other in 0..@pieces.size { other == index or @pieces[other] == old @pieces[other] }
  claim @message == old @message and @pieces.size == old @pieces.size

  @pieces[index].wrapping.adjust(countries, address)
}

pub fn Parcel.relabel(
  edit self,
  destination: TownId,
  address: pure fn(CountryId, TownId) -> TownId,
) {
  claim @message == old @message and @pieces.size == old @pieces.size
  claim every k in 0..@pieces.size { countries_on(@pieces[k]) == countries_on(old @pieces[k]) }
  claim every k, piece in @pieces {
    piece.letters == old @pieces[k].letters
      and piece.pace == old @pieces[k].pace
      and piece.presence == old @pieces[k].presence
      and piece.wrapping.destination == destination
  }

  for edit piece in @pieces { piece.wrapping.relabel(destination, address) }
}

// Moves a piece one pace, unless it's too thick for the road or wrongly wrapped for where it is.
pub fn Parcel.advance(edit self, index: Int, width: Int, countries: [CountryId]) -> ignorable Bool {
  proved require @pieces[index].presence == :present

  spec before = old @pieces[index]
  claim result == (before.thickness() <= width and before.wrapping.suits(countries))
  claim @pieces[index].pace == before.pace + (if result { 1 } else { 0 })
  claim every k in 0..@pieces.size { @pieces[k].wrapping == old @pieces[k].wrapping }
  claim @message == old @message and @pieces.size == old @pieces.size

  edit piece = @pieces[index]
  if not piece.fits(width) or not piece.wrapping.suits(countries) { return false }
  piece.pace += 1
  true
}

// Keeps the pieces that have finished a road at its end, when its length changes.
pub fn Parcel.move_road_end(edit self, from: Size, to: Size) {
  proved require from > 0

  claim @message == old @message and @pieces.size == old @pieces.size
  claim every k, before in old @pieces {
    @pieces[k] == Piece { ..before, pace: if before.pace >= from { to } else { before.pace } }
  }

  for edit piece in @pieces {
    if piece.pace >= from { piece.pace = to }
  }
}

// Cuts as many letters as will fit from the front of a piece that's too thick, and wraps them
// separately. What's left may still be too thick, and is then split again.
pub fn Parcel.split(edit self, index: Int, width: Int) -> ignorable Bool {
  proved require @pieces[index].presence == :present

  spec before = old @pieces[index]
  claim result == (before.thickness() > width and before.thickness() - before.letters.size < width)
  claim if not result { identical(self, old self) }
  claim if result {
    @pieces.size == old @pieces.size + 1
      and @pieces[index].thickness() == width
      and @pieces[index].letters.size > 0
      and @pieces[index + 1].letters.size > 0
      and @pieces[index].wrapping == before.wrapping
      and @pieces[index + 1].wrapping == before.wrapping
      and @pieces[index].presence == :present
      and @pieces[index + 1].presence == :present
      and @pieces[..index] == (old @pieces)[..index]
      and @pieces[index + 2..] == (old @pieces)[index + 1..]
  }

  claim if result {
    @bundles()
      == (old self).bundles()[..index]
        + [
          Bundle {
            letters: before.letters[..room(width, before.wrapping.layers.size)],
            countries: countries_on(before),
          },
          Bundle {
            letters: before.letters[room(width, before.wrapping.layers.size)..],
            countries: countries_on(before),
          },
        ]
        + (old self).bundles()[index + 1..]
  }

  claim @message == old @message

  piece = copy @pieces[index]
  cut = room(width, piece.wrapping.layers.size)
  if piece.fits(width) or cut <= 0 { return false }

  @pieces[index] = Piece { ..piece, letters: piece.letters[..cut] }
  @pieces.insert(index + 1, Piece { ..piece, letters: piece.letters[cut..] })
  true
}

// `turn` is when its copy is due.
pub fn Parcel.lose(edit self, index: Int, turn: Turn) {
  claim @message == old @message and @pieces.size == old @pieces.size
  claim every k, was in old @pieces {
    @pieces[k]
      == if k == index { Piece { ..was, pace: 0, presence: :lost(turn, was.pace) } } else { was }
  }

  edit piece = @pieces[index]
  (piece.pace, piece.presence) = (0, :lost(turn, piece.pace))
}

// Returns a lost piece to where it was dropped.
pub fn Parcel.put_back(edit self, index: Int) {
  claim @message == old @message and @pieces.size == old @pieces.size
  claim old @pieces[index].presence is :lost(_, dropped_at)
    and @pieces[index] == Piece { ..old @pieces[index], pace: dropped_at, presence: :present }
  claim every k, was in old @pieces { k == index or @pieces[k] == was }

  edit piece = @pieces[index]
  :lost(_, pace) = copy piece.presence else panic("only a lost piece is put back")
  (piece.pace, piece.presence) = (pace, :present)
}

// Of the lost pieces whose copies are due by this tick, the one that was dropped first.
pub fn Parcel.first_owed(self, tick: Int) -> Int? {
  claim match result {
    some(index) => 0 <= index < @pieces.size and @pieces[index].is_owed_by(tick)
    none => every piece in @pieces { not piece.is_owed_by(tick) }
  }

  var first: Int? = none, first_drop = 0
  for index, piece in @pieces {
    :lost(turn, _) = piece.presence else continue
    if turn.tick <= tick and (first is none or turn.drop < first_drop) {
      (first, first_drop) = (index, turn.drop)
    }
  }

  first
}

// Puts a copy in line in place of a lost piece.
pub fn Parcel.copy_lost(edit self, index: Int, take wrapping: Wrapping) {
  claim @message == old @message and @pieces.size == old @pieces.size
  claim old @pieces[index].presence is :lost(turn, _)
    and @pieces[index] == Piece { ..old @pieces[index], wrapping, presence: :in_line(turn) }
  claim every k, was in old @pieces { k == index or @pieces[k] == was }

  edit piece = @pieces[index]
  :lost(turn, _) = copy piece.presence else panic("only a lost piece is copied")
  (piece.wrapping, piece.presence) = (wrapping, :in_line(turn))
}

pub fn Parcel.let_out(edit self, index: Int) {
  claim @message == old @message and @bundles() == (old self).bundles()

  if @pieces[index].presence is :in_line(_) { @pieces[index].presence = :present }
}

// Joins the pieces again, once they have all gone this many paces and wear the same countries'
// wrappers. So no letter gains or loses a wrapper by it.
pub fn Parcel.rejoin(edit self, paces: Int) -> ignorable Bool {
  proved require every piece in @pieces { piece.presence is not :lost(_, _) }

  claim result == every piece in old @pieces {
    piece.pace >= paces and countries_on(piece) == countries_on(old @pieces[0])
  }

  claim if not result { identical(self, old self) }
  claim if result {
    @is_whole()
      and @pieces[0].wrapping == old @pieces[0].wrapping
      and @pieces[0].pace == 0
      and @pieces[0].presence == :present
  }

  claim @message == old @message

  countries = @pieces[0].wrapping.countries()
  if @pieces.any(piece => piece.pace < paces or piece.wrapping.countries() != countries) {
    return false
  }

  letters = @pieces.flat_map(piece => piece.letters)
  @pieces = [Piece { letters, wrapping: copy @pieces[0].wrapping }]
  true
}

// What the receiver reads. A parcel can be opened only when it's whole and has no wrappers left.
pub fn Parcel.open(self) -> List<u8>? {
  claim (result is not none) == (@is_whole() and @pieces[0].wrapping.layers.is_empty())
  claim if result is some(letters) { letters == @message }

  [piece] = @pieces else return none
  if piece.wrapping.layers.is_empty() { piece.letters } else { none }
}
