// What a trip's events say, read from the first to the last. Only proofs use this. It's written
// from the rules alone, and Trip claims that its events can be read so and end at its real pieces.
import ../rules/parcel { Bundle, Span }
import ./trip { Cut, Event }

// The pieces that these events leave, or none if any event broke a rule.
pub spec fn retell(message: [u8], events: [Event]) -> [Bundle]? {
  event = events.last() else return [Bundle { letters: message, countries: [] }]
  after(message, try retell(message, events[..events.size - 1]), event)
}

pub spec fn after(message: [u8], pieces: [Bundle], event: Event) -> [Bundle]? {
  match event {
    :changed(index, :wrapped(wrapper)) => {
      piece = try piece_at(pieces, index)
      with_piece(pieces, index, [
        Bundle { ..piece, countries: piece.countries + [wrapper.country] },
      ])
    }

    // A wrapper comes off only if it's the last that went on.
    :changed(index, :unwrapped(wrapper)) => {
      piece = try piece_at(pieces, index)
      if piece.countries.last() != wrapper.country { return none }
      countries = piece.countries[..piece.countries.size - 1]
      with_piece(pieces, index, [Bundle { ..piece, countries }])
    }

    // The letters, wrappers and thickness are the piece's own, and that's more than the width. The
    // front part fits exactly.
    :split(index, Cut { letters, countries, thickness, width }) => {
      piece = try piece_at(pieces, index)
      if letters != piece.letters or countries != piece.countries { return none }
      cut = width - 5 * piece.countries.size
      if thickness != piece.letters.size + 5 * piece.countries.size { return none }
      if thickness <= width or cut <= 0 { return none }
      front = Bundle { ..piece, letters: piece.letters[..cut] }
      with_piece(pieces, index, [front, Bundle { ..piece, letters: piece.letters[cut..] }])
    }

    // The numbers are the piece's own.
    :dropped(index, span, _) => {
      piece = try piece_at(pieces, index)
      if not is_span_of(span, pieces, index) { return none }
      with_piece(pieces, index, [Bundle { ..piece, is_lost: true }])
    }

    // Only a lost piece is put back, and it has the letters, numbers and wrappers that it had.
    :put_back(index, span, _) => {
      piece = try pieces.get(index)
      if not piece.is_lost or not is_span_of(span, pieces, index) { return none }
      with_piece(pieces, index, [Bundle { ..piece, is_lost: false }])
    }

    // Only a lost piece is copied, and just once. The copy has the same letters and numbers.
    :resent(index, span, _, countries) => {
      piece = try pieces.get(index)
      if not piece.is_lost or not is_span_of(span, pieces, index) { return none }
      with_piece(pieces, index, [Bundle { letters: piece.letters, countries }])
    }

    // No piece is lost and all wear the same wrappers, so no letter gains or loses one.
    :rejoined(_, count, _) => {
      leader = try pieces.first()
      if count != pieces.size { return none }
      if pieces.any(piece => piece.is_lost or piece.countries != leader.countries) { return none }
      [Bundle { ..leader, letters: message }]
    }

    // A junction reads a whole parcel, and sees its outermost wrapper.
    :was_read(_, country, _, _) => {
      if pieces.size == 1 and pieces[0].countries.last() == country { pieces } else { none }
    }

    // Every wrapper that went on has come off.
    :delivered(_, letters) => {
      if pieces == [Bundle { letters, countries: [] }] { pieces } else { none }
    }
  }
}

// Nothing happens to a lost piece, except that it's copied or put back.
pub spec fn piece_at(pieces: [Bundle], index: Int) -> Bundle? {
  piece = try pieces.get(index)
  if piece.is_lost { none } else { piece }
}

pub spec fn is_span_of(span: Span, pieces: [Bundle], index: Int) -> Bool {
  require 0 <= index < pieces.size

  before = pieces[..index].sum(piece => piece.letters.size)
  span.first == before + 1 and span.last == before + pieces[index].letters.size
}

pub spec fn with_piece(pieces: [Bundle], index: Int, parts: [Bundle]) -> [Bundle] {
  require 0 <= index < pieces.size

  pieces[..index] + parts + pieces[index + 1..]
}
