// The maps that come ready drawn.
import math { tau }
import shading { direction, vec2 }
import ./atlas { Atlas, Road }
import ./kinds { Gauge }
import ./outline { Outline }

pub table Preset | title: Str {
  two_empires    | "Two empires"
  long_road      | "One long road"
  onion          | "The onion"
  blank          | "Open country"
}

pub fn Preset.atlas(self, ids_above: Int = 0) -> Atlas {
  plan = match self {
    :two_empires => two_empires()
    :long_road => long_road()
    :onion => onion()
    :blank => Plan { borders: [], towns: [(350, 540), (1250, 540)], roads: [(0, 1, :lane)] }
  }

  plan.build(ids_above) catch refusal { panic("a preset can't be drawn: {refusal.reason}") }
}

// A road gives its towns by their places in the list.
data Plan {
  borders: List<List<(F32, F32)>>,
  towns: List<(F32, F32)>,
  roads: List<(Int, Int, Gauge)>,
}

fn Plan.build(self, ids_above: Int) -> Atlas {
  claim if succeeds { result.has_only_ids_above(ids_above) }

  var atlas = Atlas()
  atlas.skip_ids_to(ids_above)
  for corners in @borders {
    atlas.add_country(Outline.through(corners.map(((x, y)) => vec2(x, y))))
  }

  towns = @towns.map(((x, y)) => atlas.add_town(vec2(x, y)))
  for (from, to, gauge) in @roads {
    atlas.add_road(Road { from: towns[from], to: towns[to], gauge })
  }

  atlas
}

fn two_empires() -> Plan {
  Plan {
    borders: [
      [
        (20, 120), (400, -20), (900, 70), (980, 330), (790, 540), (660, 720), (640, 900),
        (440, 970), (260, 900), (20, 720),
      ],
      [(80, 170), (400, 50), (700, 110), (680, 350), (720, 570), (470, 690), (140, 740), (80, 470)],
      [(130, 210), (390, 120), (630, 140), (590, 340), (370, 410), (140, 440)],
      [
        (1270, 260), (1330, 80), (1620, 120), (1600, 480), (1690, 1040), (1280, 1060), (980, 940),
        (1000, 660), (940, 410), (1100, 310),
      ],
      [(1260, 440), (1540, 380), (1560, 680), (1620, 1000), (1240, 1010), (1250, 700)],
      [(1310, 740), (1520, 710), (1560, 950), (1310, 970)],
      [(1010, 20), (1220, 0), (1250, 170), (1120, 260), (990, 190)],
      [(690, 930), (900, 900), (960, 1050), (810, 1150), (640, 1090)],
      [(350, 730), (530, 690), (600, 770), (560, 890), (370, 890)],
    ],
    towns: [
      (220, 300), (500, 220), (250, 600), (570, 510), (820, 250), (470, 820), (830, 700),
      (110, 990), (790, 1030), (1120, 120), (1090, 460), (1450, 220), (1410, 540), (1120, 850),
      (1430, 850),
    ],
    roads: [
      (0, 1, :lane), (0, 2, :street), (1, 3, :highway), (2, 3, :tunnel), (1, 4, :street),
      (3, 4, :highway), (2, 5, :lane), (3, 6, :lane), (2, 7, :street), (5, 7, :tunnel),
      (5, 6, :street), (7, 8, :tunnel), (5, 8, :lane), (4, 9, :tunnel), (4, 10, :street),
      (6, 10, :tunnel), (9, 11, :lane), (10, 11, :tunnel), (10, 12, :lane), (11, 12, :highway),
      (6, 13, :highway), (8, 13, :lane), (13, 14, :lane), (12, 14, :street), (10, 13, :tunnel),
    ],
  }
}

// One road runs in through three borders and out again, which makes a parcel easy to watch.
fn long_road() -> Plan {
  Plan {
    borders: [
      [(330, 40), (1000, -10), (1640, 60), (1660, 1020), (950, 1090), (320, 1040), (420, 540)],
      [(800, 90), (1540, 100), (1600, 540), (1540, 980), (800, 1000), (500, 540)],
      [(680, 400), (1100, 350), (1540, 380), (1540, 720), (1100, 720), (680, 690)],
    ],
    towns: [
      (100, 220), (600, 160), (1130, 190), (1420, 520), (800, 560), (1130, 890), (600, 920),
      (100, 860),
    ],
    roads: [
      (0, 1, :lane), (1, 2, :lane), (2, 3, :highway), (3, 4, :lane), (4, 5, :highway),
      (5, 6, :lane), (6, 7, :lane),
    ],
  }
}

// Two roads spiral in through five borders, widening as they go, and meet in the middle.
fn onion() -> Plan {
  Plan {
    borders: List.filled_by(5, layer => oval(565 - F32(layer) * 107)),
    towns: [
      (800, 540), (1090, 540), (800, 245), (330, 320), (130, 740), (700, 1035), (510, 540),
      (800, 835), (1270, 760), (1470, 340), (1540, 50), (900, 45), (90, 1040),
    ],
    roads: [
      (0, 1, :highway), (1, 2, :street), (2, 3, :lane), (3, 4, :tunnel), (4, 12, :tunnel),
      (12, 5, :tunnel), (5, 8, :lane), (0, 6, :highway), (6, 7, :street), (7, 8, :lane),
      (8, 9, :tunnel), (9, 10, :tunnel), (10, 11, :tunnel), (11, 3, :lane),
    ],
  }
}

fn oval(radius: F32) -> List<(F32, F32)> {
  List.filled_by(12, k => {
    spoke = direction(F32(k) / 12 * tau) * radius
    (800 + spoke.x * 1.45, 540 + spoke.y)
  })
}
