// The map, which can be dragged and zoomed.
import browser
import extra/gestures { Motion }
import extra/zoomable/buttons
import ../game
import ../paint/camera { Camera, closest_zoom }
import ../paint/houses
import ../paint/pen { Pen, fresh_pen }
import ../paint/terrain
import ../paint/tracks
import ../rules/point { Point }

var camera = Camera {}

fn paint_map(pen: Pen) {
  corner = @camera.to_screen(Point {})
  pen.translate(corner.x, corner.y)
  pen.scale(@camera.scale(), @camera.scale())
  terrain.paint_sea(pen)
  for island in game.world.islands { terrain.paint_shallows(pen, island) }
  for storms in game.world.past_century() {
    for storm in storms { tracks.paint_past_track(pen, storm) }
  }

  for island in game.world.islands { terrain.paint_land(pen, island) }
  for door in game.doors { houses.paint_house(pen, door) }
}

fn measure(canvas: HTMLCanvasElement) {
  ResizeObserver(_ => {
    @camera.width = max(F64(canvas.client_width), 1.0)
    @camera.height = max(F64(canvas.client_height), 1.0)
  }).observe(canvas)
}

fn zoom_by(scale: F64) {
  @camera.follow(Motion { x: @camera.width / 2.0, y: @camera.height / 2.0, scale })
}

pub view IslandMap() {
  var pointers = gestures.Pointers()

  task repaint {
    restart on @camera, game.office

    await next_draw()
    canvas = document.element("canvas#map")
    paint_map(fresh_pen(canvas, @camera.width, @camera.height) else return)
  }

  <div class="map">
    <canvas
      id="map"
      role="img"
      aria-label="A map of the islands"
      on.mount={measure(element)}
      on.pointerdown={@pointers.press(event)}
      on.pointermove={if @pointers.move(event) is some(motion) { @camera.follow(motion) }}
      on.pointerup={@pointers.lift(event)}
      on.pointercancel={@pointers.cancel(event)}
      on.wheel.prevent={@camera.follow(gestures.wheel(event, always_zooms: true))}
    ></canvas>
    <buttons.Buttons
      can_zoom_in={@camera.zoom.scale < closest_zoom}
      can_zoom_out={@camera.zoom.scale > 1.0}
      on.zoom={zoom_by(value)}
    />
  </div>
}
