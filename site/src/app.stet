// The page.
import browser
import gpu
import ./page/controls
import ./page/readouts
import ./page/state
import ./scene/painter { Painter }

var screen: HTMLCanvasElement? = none
var has_gpu: Bool? = none

// A browser may take its GPU away, as after a long sleep, and then have none for a while.
task find_gpu {
  loop {
    @has_gpu = await gpu.start()
    if @has_gpu == true {
      await gpu.lost()
      @has_gpu = none
    }

    await sleep(2s)
  }
}

task play {
  run while @has_gpu == true and @screen is some(canvas)

  painter = Painter(state.shop.job)
  var last_frame = await Window.next_frame()
  loop {
    now = await Window.next_frame()
    state.pass_time(now - last_frame)
    last_frame = now
    lens = state.focus_on(canvas)
    painter.draw(canvas, state.shop, lens)
  }
}

view Page() {
  <main class="dark">
    <header class="masthead">
      <readouts.Title/>
      <readouts.Figures/>
    </header>
    <div class="stage">
      <canvas
        role="img"
        aria-label="A print shop, where four belts carry pieces of a macaw poster from a gate to a press"
        on.mount={@screen = element}
      ></canvas>
      if @has_gpu == true { <readouts.Signs/> }
      if @has_gpu == false { <p class="alert">"This page needs WebGPU."</p> }
    </div>
    <controls.Bench/>
  </main>
}
