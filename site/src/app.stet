// The page: it finds a GPU, and then steps the world and draws it on each frame.
import browser
import gpu
import graphics
import widgets/tooltips { Tooltips }
import ./page/hand
import ./page/help { Help }
import ./page/labels { Labels }
import ./page/notices { Notices }
import ./page/sidebar { Sidebar }
import ./page/state
import ./page/toolbar { Toolbar }
import ./page/viewport
import ./picture/painter { Painter }

var screen: HTMLCanvasElement? = none
var has_gpu: Bool? = none

// A browser may take its GPU away, as after a long sleep, and then have none for a while.
task find_gpu {
  loop {
    @has_gpu = await gpu.start()
    if @has_gpu == true {
      await gpu.lost()
      @has_gpu = none
    }

    await sleep(2s)
  }
}

task play {
  run while @has_gpu == true and @screen is some(canvas)

  var artist = Painter(state.current), last_frame = await Window.next_frame()
  loop {
    now = await Window.next_frame()
    state.pass_time((now - last_frame) / 1000.0)
    last_frame = now
    graphics.resize_to_display(canvas)
    viewport.resize(canvas.client_width, canvas.client_height)
    artist.draw(canvas, state.current, viewport.camera(), hand.sketch)
  }
}

view Page() {
  <main class="light" on.keydown={help.press(event)} on.pointerdown={hand.notice_press(event)}>
    <canvas
      class.looking={hand.tool == :look}
      role="img"
      aria-label="A map of countries within countries, where striped beads travel between towns."
      tabindex="0"
      on.keydown={viewport.press(event)}
      on.mount={@screen = element}
      on.pointerdown={hand.press(event)}
      on.pointermove={hand.move(event)}
      on.pointerup={hand.lift(event)}
      on.pointercancel={hand.cancel(event)}
      on.wheel={hand.turn_wheel(event)}
    ></canvas>
    if @has_gpu == true {
      <Labels/>
      <Sidebar/>
      <Toolbar/>
    }
    if @has_gpu == false {
      <p class="alert no-gpu">"This page needs a browser that has WebGPU."</p>
    }
    <Help/>
    <Notices/>
    <Tooltips/>
  </main>
}
