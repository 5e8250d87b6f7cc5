type Few = Int where 0 <= it <= 3

const home = TownId(99)

// Adjusts the wrapping until it suits. Each country's label is a town with the same number.
fn move_to(edit wrapping: Wrapping, place: [Int]) -> List<Change> {
  countries = place.map(number => CountryId(number))
  var changes = List<Change>()
  while wrapping.adjust(countries, (country, _) => TownId(Int(country))) is some(change) {
    changes.push(change)
  }

  changes
}

fn wrapper(number: Int) -> Wrapper {
  Wrapper { country: CountryId(number), label: TownId(number) }
}

test "wrappers go on from the largest country in, and come off from the smallest out" {
  var wrapping = Wrapping(home)
  expect move_to(edit wrapping, [1, 2]) == [:wrapped(wrapper(1)), :wrapped(wrapper(2))]
  expect move_to(edit wrapping, []) == [:unwrapped(wrapper(2)), :unwrapped(wrapper(1))]
}

test "a wrapper can't be slipped under another" {
  var wrapping = Wrapping(home)
  _ = move_to(edit wrapping, [1, 3])
  expect move_to(edit wrapping, [1, 2, 3])
    == [:unwrapped(wrapper(3)), :wrapped(wrapper(2)), :wrapped(wrapper(3))]
}

test "only the outermost label shows" {
  var wrapping = Wrapping(home)
  expect wrapping.label() == home
  _ = move_to(edit wrapping, [1, 2])
  expect wrapping.label() == TownId(2)
}

test "on any journey, the wrapper that comes off is the last that went on" (
  journey: List<List<Few>>,
) {
  var wrapping = Wrapping(home), worn = List<Wrapper>()
  for place in journey {
    numbers = place.map(number => Int(number))
    for change in move_to(edit wrapping, numbers) {
      match change {
        :wrapped(added) => worn.push(added)
        :unwrapped(shed) => expect worn.pop() == shed
      }
    }

    expect worn.map(layer => Int(layer.country)) == numbers
  }
}
