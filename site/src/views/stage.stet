// The stadium, and all that's shown on it.
import browser
import ./field_signs { FieldSigns }
import ../director
import ../drawing/band
import ../drawing/confetti
import ../drawing/shapes
import ../drawing/stadium

// The stage is never wider than the window, so this many pixels keep it sharp.
var canvas_width = 1600
live canvas_height = @canvas_width * 9 / 16

task follow_window_size {
  loop {
    @canvas_width = (F64(Window.size().0) * window.device_pixel_ratio).to_int_clamped(800, 2560)
    await Window.wait_for(["resize"])
  }
}

pub view Stage() {
  task paint_stadium {
    restart on @canvas_width

    await next_draw()
    canvas = document.element("canvas#stadium")
    stadium.paint(shapes.fresh_pen(canvas) else return)
  }

  task paint_band {
    restart on @canvas_width, director.elapsed, director.walk

    await next_draw()
    pen = shapes.fresh_pen(document.element("canvas#band")) else return
    band.paint(pen, director.walk, director.elapsed)
    if director.walk.scene.chart is :finale and not director.prefers_stillness {
      confetti.paint(pen, director.elapsed - director.walk.seconds)
    }
  }

  <div class="stage">
    <canvas id="stadium" width={@canvas_width} height={@canvas_height} aria-hidden="true"></canvas>
    <canvas
      id="band"
      width={@canvas_width}
      height={@canvas_height}
      role="img"
      aria-label="The band"
    ></canvas>
    <h2 class="scoreboard" aria-live="polite">
      <span>{director.walk.scene.chart.title(director.asked)}</span>
    </h2>
    <FieldSigns/>
  </div>
}
