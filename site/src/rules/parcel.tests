const two_deep: List<CountryId> = [CountryId(1), CountryId(2)]

fn dress(edit parcel: Parcel, countries: [CountryId]) {
  while parcel.adjust(0, countries, (_, beneath) => beneath) is not none {}
}

// Eight letters in two wrappers are 18 thick.
fn wrapped_parcel() -> Parcel {
  var parcel = Parcel("MARIGOLD", TownId(7))
  dress(edit parcel, two_deep)
  parcel
}

fn words(parcel: Parcel) -> List<Text> { parcel.pieces.map(piece => piece.letters.utf8_lossy()) }

test "a parcel that fits exactly isn't split" {
  var parcel = wrapped_parcel()
  expect not parcel.split(0, 18)
  expect parcel.advance(0, 18, two_deep)
}

test "a parcel that's one letter too thick can't move until it's split" {
  var parcel = wrapped_parcel()
  expect not parcel.advance(0, 17, two_deep)
  expect parcel.split(0, 17)
  expect words(parcel) == ["MARIGOL", "D"]
  expect parcel.advance(0, 17, two_deep)
}

test "each piece has wrappers of its own" {
  var parcel = wrapped_parcel()
  expect parcel.split(0, 13)
  expect parcel.split(1, 13)
  expect words(parcel) == ["MAR", "IGO", "LD"]
  expect parcel.pieces.map(piece => piece.thickness()) == [13, 13, 12]
  expect parcel.span_of(1) == Span { first: 4, last: 6 }
}

test "splitting is no help where the wrappers alone fill the road" {
  var parcel = wrapped_parcel()
  expect not parcel.split(0, 10)
}

test "pieces wait for the last of them, and are opened only when whole and unwrapped" {
  var parcel = wrapped_parcel()
  parcel.split(0, 14)
  parcel.advance(1, 14, two_deep)
  expect not parcel.rejoin(1)

  parcel.advance(0, 14, two_deep)
  expect parcel.rejoin(1)
  expect parcel.open() is none

  dress(edit parcel, [])
  expect parcel.open() == "MARIGOLD".bytes
}

test "pieces that wear different wrappers don't rejoin" {
  var parcel = wrapped_parcel()
  parcel.split(0, 14)
  _ = parcel.adjust(1, two_deep[..1], (_, beneath) => beneath)
  expect not parcel.rejoin(0)

  _ = parcel.adjust(1, [CountryId(1), CountryId(3)], (_, beneath) => beneath)
  expect not parcel.rejoin(0)
}
