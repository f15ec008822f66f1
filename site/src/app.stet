// The page. It finds a GPU, and on each frame lets time pass in the shop and has it drawn.
import browser
import gpu
import extra/gestures
import widgets/tooltips
import ./page/controls
import ./page/help
import ./page/messages
import ./page/pointer
import ./page/readouts
import ./page/sign_display
import ./page/state
import ./scene/painter { Painter }

var screen: HTMLCanvasElement? = none
var has_gpu: Bool? = none

// A browser may take its GPU away, as after a long sleep, and then have none for a while.
task find_gpu {
  loop {
    @has_gpu = await gpu.start()
    if @has_gpu == true {
      await gpu.lost()
      @has_gpu = none
    }

    await sleep(2s)
  }
}

task play {
  run while @has_gpu == true and @screen is some(canvas)

  var painter = Painter(state.shop)
  var last_frame = await Window.next_frame()
  loop {
    now = await Window.next_frame()
    state.pass_time(now - last_frame)
    last_frame = now
    lens = state.focus_on(canvas)
    sign_display.update(canvas)
    messages.update(canvas)
    painter.draw(canvas, state.shop, pointer.handle, lens)
  }
}

view Page() {
  <main class="dark" on.keydown={help.press_key(event)}>
    <header class="masthead">
      <readouts.Title/>
      <readouts.Figures/>
      <controls.AutoPull/>
      <controls.Reprint/>
      <controls.Magnifier/>
      <help.Help/>
    </header>
    <Stage/>
    <controls.Bench/>
    <messages.Messages/>
    <tooltips.Tooltips/>
  </main>
}

fn look_by_key(event: KeyEvent) {
  motion = gestures.key(event, state.viewpoint.width, state.viewpoint.height) else return
  event.prevent_default()
  state.look(motion)
}

view Stage() {
  <div class="stage">
    <canvas
      role="img"
      aria-label="A print shop, where four belts carry pieces of a poster from a gate to a press"
      tabindex="0"
      style.cursor={pointer.cursor}
      on.mount={@screen = element}
      on.pointerdown={pointer.press(event)}
      on.pointermove={pointer.move(event)}
      on.pointerup={pointer.lift(event)}
      on.pointercancel={pointer.cancel(event)}
      on.pointerleave={pointer.leave()}
      on.wheel={pointer.turn_wheel(event)}
      on.keydown={look_by_key(event)}
    ></canvas>
    if @has_gpu == true { <sign_display.Signs/> }
    if @has_gpu == false { <p class="alert">"This page needs WebGPU."</p> }
  </div>
}
