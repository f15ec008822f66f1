// The page.
import browser
import gpu
import graphics
import shading { black, vec2 }
import ./art/artwork { Artwork }

var screen: HTMLCanvasElement? = none
var has_gpu: Bool? = none

// A browser may take its GPU away, as after a long sleep, and then have none for a while.
task find_gpu {
  loop {
    @has_gpu = await gpu.start()
    if @has_gpu == true {
      await gpu.lost()
      @has_gpu = none
    }

    await sleep(2s)
  }
}

task play {
  run while @has_gpu == true and @screen is some(canvas)

  picture = Artwork(:scarlet).paint()
  loop {
    _ = await Window.next_frame()
    graphics.resize_to_display(canvas)
    graphics.Frame.new(canvas).render_to_screen(black, (edit pass) => {
      pass.fill(pixel => pixel.sample(picture, pixel.uv).rgb())
    })
  }
}

view Page() {
  <main>
    <canvas role="img" aria-label="A poster of a macaw" on.mount={@screen = element}></canvas>
    if @has_gpu == false { <p>"This page needs WebGPU."</p> }
  </main>
}
