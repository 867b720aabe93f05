// The map, which can be dragged and zoomed.
import browser
import extra/gestures { Motion }
import extra/zoomable/buttons
import ../game
import ../paint/camera { Camera, closest_zoom }
import ../paint/pen { Pen, at, fresh_pen }
import ../playback
import ../rules/point { Point }
import ../selection { Selection }
import ../sight
import ./scene { paint_scene }

// A press this near a house, or an island's center, chooses it.
const house_reach = 21.0
const island_reach = 115.0

var camera = Camera {}
var hovered: Selection? = none

fn paint_map(pen: Pen) {
  corner = @camera.to_screen(Point {})
  pen.translate(corner.x, corner.y)
  pen.scale(@camera.scale(), @camera.scale())
  paint_scene(pen, @hovered)
}

fn thing_under(event: PointerEvent) -> Selection? {
  place = @camera.to_map(at(event.x, event.y))
  nearest = try game.doors.min_by(door => door.house.place.distance_to(place))
  if nearest.house.place.distance_to(place) < house_reach { return :house(nearest.house.id) }
  :island(try game.world.islands.find_where(it => it.center.distance_to(place) < island_reach))
}

fn choose_under(event: PointerEvent) {
  if thing_under(event) is some(thing) { selection.choose(thing) } else { selection.close_card() }
}

fn measure(canvas: HTMLCanvasElement) {
  ResizeObserver(_ => {
    @camera.width = max(F64(canvas.client_width), 1.0)
    @camera.height = max(F64(canvas.client_height), 1.0)
  }).observe(canvas)
}

fn zoom_by(scale: F64) {
  @camera.follow(Motion { x: @camera.width / 2.0, y: @camera.height / 2.0, scale })
}

// A zoom multiplies the scale, and stops where the whole map just fits. So 0 goes all the way out.
pub fn zoom_all_the_way_out() { zoom_by(0.0) }

// The storms need the whole map.
task zoom_out_for_storms {
  run while game.outcome is not none

  zoom_all_the_way_out()
}

pub view IslandMap() {
  var pointers = gestures.Pointers()

  // A tap chooses at its mouseup, since a typed price isn't saved until after a finger's pointerup.
  var was_tap = false

  task repaint {
    restart on @camera, @hovered, game.office, selection.chosen, playback.position

    await next_draw()
    canvas = document.element("canvas#map")
    paint_map(fresh_pen(canvas, @camera.width, @camera.height) else return)
  }

  // The player may turn the phone during the storms, or come back to them from another screen.
  task keep_storms_in_view {
    run while playback.position is not none
    restart on @camera.width, @camera.height

    sight.scroll_to_map()
  }

  <div id="map-frame" class="map" class.stormy={playback.position is not none}>
    <canvas
      id="map"
      role="application"
      aria-label="A map of the islands"
      tabindex="0"
      class.pointing={@hovered is not none}
      on.mount={measure(element)}
      on.pointerdown={@pointers.press(event)}
      on.pointermove={
        if @pointers.move(event) is some(motion) { @camera.follow(motion) }
        @hovered = thing_under(event)
      }
      on.pointerup={@was_tap = @pointers.lift(event)}
      on.mouseup={if @was_tap { choose_under(event) }}
      on.pointerleave={@hovered = none}
      on.pointercancel={@pointers.cancel(event)}
      on.wheel.prevent={@camera.follow(gestures.wheel(event, always_zooms: true))}
      on.keydown={
        @camera.follow(gestures.key(event, @camera.width, @camera.height) else return)
        event.prevent_default()
      }
    ></canvas>
    <IslandSigns/>
    <buttons.Buttons
      can_zoom_in={@camera.zoom.scale < closest_zoom}
      can_zoom_out={@camera.zoom.scale > 1.0}
      on.zoom={zoom_by(value)}
    />
  </div>
}

view IslandSigns() {
  for index, island in game.world.islands key index {
    spot = @camera.to_screen(island.center + at(0.0, 100.0))
    <button
      class="sign plain"
      class.open={game.office.branches.has(Size(index))}
      aria-pressed={selection.chosen == :island(index)}
      style.left="{spot.x}px"
      style.top="{spot.y}px"
      on.click={selection.choose(:island(index))}
    >
      {island.name}
    </button>
  }
}
