// The sketch map's ground: where each pasture is drawn, and the paths between those that adjoin.
import browser
import extra/zoomable { Zoom, Zoomable }
import ../../src/pastures { Land }
import ../../src/register { Spot }

pub data Point { x: Int, y: Int }

pub const column_width = 230
const row_height = 170

// The pixels to a unit at which the smallest names, of 15 units in style.css, are over 12 pixels.
const readable_scale = 0.85

// Every other row is shifted by half a column, so that a spot has six others around it.
pub fn center(spot: Spot) -> Point {
  shift = spot.row.floor_mod(2) * column_width / 2
  Point { x: spot.column * column_width + shift, y: spot.row * row_height }
}

pub fn center_of(land: Land, pasture_id: Str) -> Point? {
  center((try land.places.first_where(place => place.id == pasture_id)).spot)
}

// A width and a height, in pixels or in the drawing's units.
data Extent { across: F64, down: F64 }

// The drawing takes in all of `spots`, and `children` are drawn over the paths. On a narrow screen
// it starts large enough to read, around the pasture `focus_id` or else the first.
pub view Sketch(land: Land, spots: List<Spot>, focus_id: Str, label: Str, children: view()) {
  var narrow_frame: Extent? = none
  var zoom = Zoom.new()
  live xs = spots.map(spot => center(spot).x)
  live ys = spots.map(spot => center(spot).y)
  live left = (@xs.min() else 0) - column_width / 2
  live top = (@ys.min() else 0) - row_height / 2
  live width = (@xs.max() else 0) + column_width / 2 - @left
  live height = (@ys.max() else 0) + row_height / 2 - @top
  live drawing = Extent { across: F64(@width), down: F64(@height) }
  live focus = center_of(land, focus_id) else Point { x: @xs.first() else 0, y: @ys.first() else 0 }
  live focus_at = Point { x: @focus.x - @left, y: @focus.y - @top }
  live first_zoom = @narrow_frame.map(it => readable_zoom(it, @drawing, @focus_at)) else Zoom.new()

  task start_readable {
    restart on @first_zoom

    @zoom = @first_zoom
  }

  fn measure(frame: HTMLElement) {
    ResizeObserver(_ => {
      size = Extent { across: F64(frame.client_width), down: F64(frame.client_height) }
      is_narrow = Window.matches_media("(width < 60rem)")
      @narrow_frame = if is_narrow and size.across > 0.0 { size } else { none }
    }).observe(frame)
  }

  <div
    class="sketch"
    style.--readable-height="{@drawing.down * readable_scale}px"
    on.mount={measure(element)}
  >
    <Zoomable
      label={label}
      class="pane"
      zoom={edit @zoom}
      most={max(8.0, 2.0 * @first_zoom.scale)}
      fills={@narrow_frame is not none}
    >
      <svg class="drawing" viewBox="{@left} {@top} {@width} {@height}" style.max-width="{@width}px">
        for border in land.borders key (border.first, border.second) {
          from = center_of(land, border.first) else continue
          to = center_of(land, border.second) else continue
          <line class="path" x1={from.x} y1={from.y} x2={to.x} y2={to.y}/>
        }
        children()
      </svg>
    </Zoomable>
  </div>
}

// `focus` is measured from the drawing's corner.
fn readable_zoom(frame: Extent, drawing: Extent, focus: Point) -> Zoom {
  scale_to_fit = min(1.0, min(frame.across / drawing.across, frame.down / drawing.down))

  // What's zoomed is as wide as the frame, with the drawing in the middle of it.
  x_from_middle = middle_near(focus.x, frame.across, drawing.across) - drawing.across / 2.0
  Zoom.new(
    max(1.0, readable_scale / scale_to_fit),
    0.5 + x_from_middle * scale_to_fit / frame.across,
    middle_near(focus.y, frame.down, drawing.down) / drawing.down,
  )
}

// What to put in the middle of the frame, to show that point and nothing past the drawing's edge.
fn middle_near(point: Int, frame: F64, drawing: F64) -> F64 {
  margin = min(frame / readable_scale, drawing) / 2.0
  F64(point).clamp(margin, drawing - margin)
}

// One pasture's patch of grass, around the origin.
pub view Patch() {
  <path
    class="patch"
    d="M-78-18C-74-46-44-58-4-56S70-52 78-20 76 40 46 51-34 60-58 46-82 8-78-18Z"
  />
}

// Shortens a name to what fits on a patch.
pub fn fitted(name: Str, room: Int) -> Text {
  if name.char_count() <= room { return name }
  var start = ""
  for letter in name.chars {
    if start.char_count() < room - 1 { start.push_char(letter) }
  }

  "{start}…"
}
