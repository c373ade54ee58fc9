// The stadium, and all that's shown on it.
import browser
import ./distance_panel
import ./field_signs { FieldSigns, SignKeys }
import ./plume_panel { PlumeCaption }
import ../director
import ../drawing/band
import ../drawing/camera
import ../drawing/confetti
import ../drawing/shapes
import ../drawing/spotlight
import ../drawing/stadium
import ../plume

// The stage is never wider than the window, so this many pixels keep it sharp.
var canvas_width = 1600
live canvas_height = @canvas_width * 9 / 16

// Only the finale has anything moving after the halt, so this spares the other charts a redraw.
live moment = if director.walk.scene.chart is :finale {
  director.elapsed
} else {
  min(director.elapsed, director.walk.seconds)
}

task follow_window_size {
  loop {
    @canvas_width = (F64(Window.size().0) * window.device_pixel_ratio).to_int_clamped(800, 2560)
    await Window.wait_for(["resize"])
  }
}

fn in_picture(event: PointerEvent) -> (F64, F64) {
  (event.x * camera.width / event.width, event.y * camera.width / event.width)
}

fn marcher_at(point: (F64, F64)?) -> Size? {
  (x, y) = try point
  band.marcher_at(director.walk, director.elapsed, x, y)
}

pub view Stage() {
  var pointer: (F64, F64)? = none
  live title = director.walk.scene.chart.title(director.asked)
  live hovered = marcher_at(@pointer)

  task paint_stadium {
    restart on @canvas_width

    await next_draw()
    canvas = document.element("canvas#stadium")
    stadium.paint(shapes.fresh_pen(canvas) else return)
  }

  task paint_band {
    restart on @canvas_width, @moment, director.walk, plume.wearer, distance_panel.shows_routes

    await next_draw()
    pen = shapes.fresh_pen(document.element("canvas#band")) else return
    band.paint(pen, director.walk, director.elapsed, plume.wearer, distance_panel.shows_routes)
    if director.walk.scene.chart is :finale and not director.prefers_stillness {
      confetti.paint(pen, director.elapsed - director.walk.seconds)
    }
  }

  <div class="stage-and-key">
    <div class="stage">
      <canvas
        id="stadium"
        width={@canvas_width}
        height={@canvas_height}
        aria-hidden="true"
      ></canvas>
      // Without a pointer or a view of the picture, the signs and the roster do this canvas's job.
      <canvas
        id="band"
        width={@canvas_width}
        height={@canvas_height}
        role="presentation"
        class.pointing={@hovered is not none}
        on.pointermove={@pointer = in_picture(event)}
        on.pointerleave={@pointer = none}
        on.click={if marcher_at(in_picture(event)) is some(who) { plume.toggle(who) }}
      ></canvas>
      <h2 class="scoreboard" class.wordy={@title.char_count() > 80} aria-live="polite">
        <span>{@title}</span>
      </h2>
      <FieldSigns/>
      if plume.wearer is some(who) {
        <Plume who={who}/>
        <NameTag who={who} is_plumed={true}/>
      }
      if @hovered is some(who) and who != plume.wearer { <NameTag who={who} is_plumed={false}/> }
    </div>
    <PlumeCaption/>
    <SignKeys/>
  </div>
}

// It has a canvas of its own, in front of the signs, so that none of them can hide it.
view Plume(who: Size) {
  task paint_plume {
    restart on @canvas_width, @moment, director.walk, who

    await next_draw()
    pen = shapes.fresh_pen(document.element("canvas#plume")) else return
    spotlight.paint_plume(pen, band.figure_of(director.walk, who, director.elapsed))
  }

  <canvas id="plume" width={@canvas_width} height={@canvas_height} aria-hidden="true"></canvas>
}

view NameTag(who: Size, is_plumed: Bool) {
  live figure = band.figure_of(director.walk, who, director.elapsed)
  live top =
    @figure.y - @figure.height - (if is_plumed { spotlight.plume_height(@figure) } else { 0.0 })

  <span
    class="tag"
    class.plumed={is_plumed}
    style.left="{100.0 * @figure.x / camera.width}%"
    style.top="{100.0 * @top / camera.height}%"
  >
    {director.asked.names[who]}
  </span>
}
