// The colors of countries, the widths of roads and the names of towns.

// A country is named for its color, so that a wrapper can be matched to its border at a glance.
pub table Hue | title: Str  | hex: u32 {
  saffron     | "Saffron"   | 0xf5b31b
  teal        | "Teal"      | 0x14b3a3
  coral       | "Coral"     | 0xf4584a
  cobalt      | "Cobalt"    | 0x3d7ff0
  rose        | "Rose"      | 0xf272b6
  fern        | "Fern"      | 0x74bd36
  violet      | "Violet"    | 0x9a62e8
  tangerine   | "Tangerine" | 0xfa862a
  sky         | "Sky"       | 0x45c4f0
  orchid      | "Orchid"    | 0xd84fdc
  lime        | "Lime"      | 0xbcd62a
  cherry      | "Cherry"    | 0xdb2f62
  mint        | "Mint"      | 0x4fdc94
  cocoa       | "Cocoa"     | 0xab7350
  slate       | "Slate"     | 0x8497b8
}

// `width` is the thickest parcel that the road takes.
pub table Gauge | title: Str | width: Int {
  tunnel        | "Tunnel"   | 12
  lane          | "Lane"     | 18
  street        | "Street"   | 23
  highway       | "Highway"  | 28
}

pub const town_names: List<Text> = [
  "Ashby", "Brill", "Cowes", "Dent", "Ely", "Frome", "Goole", "Hythe", "Ince", "Jura", "Kew",
  "Looe", "Mold", "Nairn", "Oban", "Par", "Quorn", "Rye", "Stow", "Tring", "Usk", "Vale", "Wick",
  "Yarm", "Zeal", "Alva", "Bude", "Clun", "Diss", "Eyam", "Fowey", "Gask", "Holt", "Iona", "Keld",
  "Lydd", "Mere", "Neath", "Ore", "Pill", "Rhyl", "Shap", "Tain", "Uig", "Wem", "Yate", "Ayr",
  "Bala",
]
