// The evening on the sketch map: who grazed where, and which way strays may need to go.
import messages { translate }
import ../../share/fleece { Color }
import ../../src/board { Board, HerdLine }
import ../../src/pastures { Place }
import ../../src/reckoning { Suggestion }
import ./lookup { herd_in }
import ./sketch { Patch, Point, Sketch, center, center_of, column_width, fitted }

table Say          | text: Literal? {
  more(herds: Int) | `and {herds, number} more`
}

Say is translated

// A patch has room for this many lines under its name.
const most_lines = 3

// All the animals that are suggested to go from one pasture to another.
data Trail { from: Point, to: Point, has_path: Bool, animals: Int }

pub view EveningMap(board: Board) {
  <figure class="stack tight evening-map">
    <Sketch
      land={board.land}
      spots={board.land.places.map(place => place.spot)}
      focus_id={board.herds.first_where(herd => herd.id == board.my_herd_id)?.pasture_id else ""}
      label={translate("Map of the evening")}
    >
      for place in board.land.places {
        <PasturePatch place={place} herds={board.herds.filter(it => it.pasture_id == place.id)}/>
      }
      for trail in trails(board) key (trail.from, trail.to) { <TrailArrow trail={trail}/> }
    </Sketch>
    <figcaption class="muted">
      {translate(
        "An arrow shows strays that may need to go home. A herd with ? hasn't reported, and is drawn where it last grazed."
      )}
    </figcaption>
  </figure>
}

view PasturePatch(place: Place, herds: List<HerdLine>) {
  live room = if herds.size > most_lines { most_lines - 1 } else { herds.size }
  live top = 6 - 10 * min(herds.size, most_lines)

  <g class="pasture" transform="translate({center(place.spot).x} {center(place.spot).y})">
    <Patch/>
    <text class="pasture-name" y={@top}>{fitted(place.details.name, 15)}</text>
    for at, herd in herds[..@room] {
      <text class="herd" class.silent={herd.reported is none} y={@top + 20 * (at + 1)}>
        {fitted(herd.name, 11)}
        <Marks herd={herd}/>
      </text>
    }
    if @room < herds.size {
      <text class="herd" y={@top + 20 * most_lines}>{say(:more(herds.size - @room))}</text>
    }
  </g>
}

// Shortages and extras aren't netted, since three white short and three black over isn't complete.
view Marks(herd: HerdLine) {
  if herd.reported is some(reported) {
    short = Color.all.sum(color => max(0, -Int(reported.differences.of(color))))
    over = Color.all.sum(color => max(0, Int(reported.differences.of(color))))
    if short > 0 { <tspan class="short">" −{short}"</tspan> }
    if over > 0 { <tspan class="over">" +{over}"</tspan> }
    if short == 0 and over == 0 { <tspan class="whole">" ✓"</tspan> }
  } else {
    <tspan class="unknown">" ?"</tspan>
  }
}

fn trails(board: Board) -> List<Trail> {
  var animals = Map<(Point, Point, Bool), Int>()
  for Suggestion { pairing, animals: count } in board.reckoning.suggestions {
    (here, there) =
      (herd_in(board, pairing.finder_id).pasture_id, herd_in(board, pairing.owner_id).pasture_id)
    from = center_of(board.land, here) else continue
    to = center_of(board.land, there) else continue
    has_path = board.land.places.any(it => it.id == here and it.details.neighbors.has(there))
    if from != to { animals.get_or_insert((from, to, has_path), 0) += count }
  }

  animals.map(((from, to, has_path), count) => Trail { from, to, has_path, animals: count })
}

// It's set to one side of the path, so that arrows in both directions can be told apart. With no
// path, it's beside the finder's pasture, since another may lie halfway.
view TrailArrow(trail: Trail) {
  live dx = F64(trail.to.x - trail.from.x)
  live dy = F64(trail.to.y - trail.from.y)
  live length = (@dx * @dx + @dy * @dy).sqrt()
  live cos = @dx / @length
  live sin = @dy / @length
  live along = if trail.has_path { @length / 2.0 } else { F64(column_width) / 2.0 }
  live aside = if trail.has_path { 20.0 } else { 60.0 }
  live x = F64(trail.from.x) + @cos * @along + @sin * @aside
  live y = F64(trail.from.y) + @sin * @along - @cos * @aside

  <g class="trail" transform="translate({@x} {@y})">
    <path d="M-30-11H8V-19L32 0 8 19V11H-30Z" transform="matrix({@cos} {@sin} {-@sin} {@cos} 0 0)"/>
    <text y="6">"{trail.animals}"</text>
  </g>
}
