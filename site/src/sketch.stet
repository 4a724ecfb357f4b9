// The sketch map's ground: where each pasture is drawn, and the paths between those that adjoin.
import extra/zoomable { Zoomable }
import ../../src/pastures { Land }
import ../../src/register { Spot }

pub data Point { x: Int, y: Int }

const column_width = 230
const row_height = 170

// Every other row is shifted by half a column, so that a spot has six others around it.
pub fn center(spot: Spot) -> Point {
  shift = spot.row.floor_mod(2) * column_width / 2
  Point { x: spot.column * column_width + shift, y: spot.row * row_height }
}

pub fn center_of(land: Land, pasture_id: Str) -> Point? {
  center((try land.places.first_where(place => place.id == pasture_id)).spot)
}

// The drawing takes in all of `spots`, and `children` are drawn over the paths.
pub view Sketch(land: Land, spots: List<Spot>, label: Str, children: view()) {
  live xs = spots.map(spot => center(spot).x)
  live ys = spots.map(spot => center(spot).y)
  live left = (@xs.min() else 0) - column_width / 2
  live top = (@ys.min() else 0) - row_height / 2
  live width = (@xs.max() else 0) + column_width / 2 - @left
  live height = (@ys.max() else 0) + row_height / 2 - @top

  <Zoomable label={label} class="sketch">
    <svg class="drawing" viewBox="{@left} {@top} {@width} {@height}" style.max-width="{@width}px">
      for border in land.borders key (border.first, border.second) {
        from = center_of(land, border.first) else continue
        to = center_of(land, border.second) else continue
        <line class="path" x1={from.x} y1={from.y} x2={to.x} y2={to.y}/>
      }
      children()
    </svg>
  </Zoomable>
}

// One pasture's patch of grass, around the origin.
pub view Patch() {
  <path
    class="patch"
    d="M-78-18C-74-46-44-58-4-56S70-52 78-20 76 40 46 51-34 60-58 46-82 8-78-18Z"
  />
}

// Shortens a name to what fits on a patch.
pub fn fitted(name: Str, room: Int) -> Text {
  if name.char_count() <= room { return name }
  var start = ""
  for letter in name.chars {
    if start.char_count() < room - 1 { start.push_char(letter) }
  }

  "{start}…"
}
