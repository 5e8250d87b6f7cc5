// The card that opens up the parcel being followed.
import colors { Color }
import ../map/kinds { Hue }
import ../map/sizes { radius_of }
import ../post/report { Layer, PieceReport, Report }
import ../rules/parcel { wrapper_thickness }
import ./labels { css_color }
import ./state

pub view Card() {
  live followed = state.current.followed().map(trip => Report(trip, state.current.service))

  // With another parcel, the card is scrolled back to its heading.
  live number = state.current.followed().map(trip => Int(trip.id))

  if @followed is some(parcel) {
    <section class="panel parcel" key={@number} aria-label="The parcel being followed">
      <h2>{parcel.status}</h2>
      <Nest layers={parcel.layers} parcel={parcel}/>
      <div class="pieces">
        if parcel.width is some(width) {
          <div class="road" style.height="{2 * radius_of(F32(width))}px"></div>
        }
        for k, piece in parcel.pieces key k { <Piece piece={piece}/> }
      </div>
      <p class="fit">
        "Thickness {parcel.pieces.map(piece => "{piece.thickness}").join(", ")}."
        if parcel.width is some(width) { " The road takes {width}." }
      </p>
      <ol class="story">
        for k, line in parcel.story key parcel.story.size - k { <li>{line}</li> }
      </ol>
    </section>
  }
}

// Each wrapper is a box around the rest.
view Nest(layers: [Layer], parcel: Report) {
  if layers.first() is some(layer) {
    <div class="layer" style.background-color={color_of(layer.hue)}>
      <p class="address"><b>{layer.hue?.title else "Lost"}</b>" to {layer.label}"</p>
      <Nest layers={layers[1..]} parcel={parcel}/>
    </div>
  } else {
    <div class="layer contents">
      <p class="address"><b>{parcel.message}</b>" to {parcel.destination}"</p>
    </div>
  }
}

view Piece(piece: PieceReport) {
  radius = radius_of(F32(piece.thickness))

  <figure class.missing={piece.is_missing}>
    <svg width={radius * 2 + 2} height="78" aria-hidden="true">
      if piece.is_missing {
        <circle cx="50%" cy="50%" r={radius} fill="none"/>
      } else {
        for depth in 0..=piece.hues.size {
          <circle
            cx="50%"
            cy="50%"
            r={radius_of(F32(piece.thickness - depth * wrapper_thickness))}
            fill={piece.hues.get(depth).map(color_of) else colors.rgb(255, 255, 255)}
          />
        }
      }
    </svg>
    <p class="numbers">{piece.numbers}</p>
    <figcaption>{piece.letters.replace(" ", "␣")}</figcaption>
  </figure>
}

fn color_of(hue: Hue?) -> Color { hue.map(css_color) else colors.rgb(181, 176, 168) }
