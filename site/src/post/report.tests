import ../map/samples { Valley }

test "a report gives the layers from the outside in, and the story from the newest back" {
  valley = Valley(:lane)
  var service = Service(valley.atlas)
  service.send("MARMALADE", valley.towns[1], valley.towns[4])
  while service.traffic.trips[0].parcel.is_whole() { service.step() }

  report = Report(service.traffic.trips[0], service)
  expect report.status == "On the road to Cowes"
    and report.destination == "Ely"
    and report.width == 18
  expect report.layers
    == [Layer { hue: :teal, label: "Dent" }, Layer { hue: :saffron, label: "Ely" }]
  expect report.pieces.map(piece => "{piece.letters} {piece.thickness}") == ["MARMALAD 18", "E 11"]
  expect report.story == [
    "Split, since 19 won't fit in 18.",
    "Put on Teal's wrapper.",
    "Brill read Saffron's wrapper: to Ely.",
    "Put on Saffron's wrapper.",
    "Posted in Brill.",
  ]
}
