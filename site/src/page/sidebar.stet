// The title, the count of parcels, and the controls for the whole world.
import icons { Icon }
import widgets/menus { Menu, MenuItem }
import ../map/presets { Preset }
import ./card { Card }
import ./state { Speed }

pub view Sidebar() {
  <aside class="sidebar">
    <section class="panel">
      <h1>"A Wrapper for Every Border"</h1>
      <p class="lede">
        "Parcels gain a wrapper in each country they enter, and split when they grow too fat for the road."
      </p>
      <Tempo/>
      <div class="controls">
        <Menu class="small">
          view label() { <Icon name={icons.map}/>"Maps" }
          for preset in Preset.all {
            <MenuItem on.click={state.load(preset)}>{preset.title}</MenuItem>
          }
        </Menu>
        <label>
          "Traffic"
          <input
            type="range"
            min="0"
            max="8"
            value={state.bustle}
            on.input={state.set_bustle(value)}
          />
        </label>
      </div>
      <Tally/>
    </section>
    <Card/>
  </aside>
}

view Tempo() {
  <div class="controls">
    <button class="small" on.click={state.toggle_pause()}>
      if state.is_paused {
        <Icon name={icons.play}/>"Play"
      } else {
        <Icon name={icons.pause}/>"Pause"
      }
    </button>
    <div class="segmented" role="group" aria-label="Speed">
      for speed in Speed.all {
        <button class="small" aria-pressed={state.speed == speed} on.click={state.set_speed(speed)}>
          {speed.title}
        </button>
      }
    </div>
  </div>
}

view Tally() {
  live on_the_way = state.current.service.traffic.trips.size
  live delivered = state.current.service.traffic.delivered

  <p class="tally muted">"{@on_the_way} on the way, {@delivered.with_commas()} delivered"</p>
}
