// The words that lie over the picture: the names of places, and messages as they're delivered.
import colors { Color }
import shading { Vec2 }
import ../map/atlas { Atlas }
import ../map/clearings
import ../map/kinds { Hue }
import ./state
import ./viewport

data Name { text: Text, at: Vec2, hue: Hue? = none }

var names: List<Name> = []

// Finding room for the names is too slow to do on every frame.
task place_names {
  restart on state.edition

  @names = names_on(state.current.service.atlas)
}

fn names_on(atlas: Atlas) -> List<Name> {
  towns =
    atlas.towns.map((_, town) => Name { text: town.name, at: clearings.for_town_name(atlas, town) })
  towns + atlas.countries.map((_, country) => {
    Name {
      text: country.hue.title,
      at: clearings.for_country_name(atlas, country),
      hue: country.hue,
    }
  })
}

pub fn css_color(hue: Hue) -> Color {
  colors.rgb(u8.wrap(hue.hex >> 16), u8.wrap(hue.hex >> 8), u8.wrap(hue.hex))
}

pub view Labels() {
  <div
    class="labels"
    aria-hidden="true"
    style.translate="{viewport.placement.x}px {viewport.placement.y}px"
    style.scale="{viewport.placement.scale}"
  >
    for k, name in @names key k {
      <span
        class={if name.hue is none { "town" } else { "country" }}
        style.left="{name.at.x}px"
        style.top="{name.at.y}px"
        style.border-color={name.hue.map(css_color)}
      >
        {name.text}
      </span>
    }
    <Deliveries/>
    <Pin/>
  </div>
}

view Deliveries() {
  for delivery in state.current.deliveries key Int(delivery.trip) {
    <span
      class="delivery"
      style.left="{delivery.at.x}px"
      style.top="{delivery.at.y - 20 - 100 * delivery.age}px"
      style.opacity="{min(4 - 4 * delivery.age, 1)}"
    >
      {delivery.text}
    </span>
  }
}

// A flag over the parcel that's being followed.
view Pin() {
  trip = state.current.followed() else return
  strand = state.current.flock.strands.get(trip.id) else return
  bead = strand.shown().first() else return

  <span class="pin" style.left="{bead.at.x}px" style.top="{bead.at.y - bead.radius() - 18}px">
    {trip.parcel.message.utf8_lossy()}
  </span>
}
