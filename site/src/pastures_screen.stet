// Where the coordinator keeps the pastures, and records which of them adjoin.
import icons { Icon }
import locale
import messages { translate }
import ../../src/pastures { Land, Place }
import ../../src/register { Coordinate, Spot }
import ./layout { Field, Shell }
import ./pasture_form { PastureForm }
import ./sketch { Patch, Sketch, center, fitted }

table Say                        | text: Literal? {
  move_to(column: Int, row: Int) | `Move to column {column}, row {row}`
  adjoins(names: Text)           | `Adjoins {names}`
}

Say is translated

view PasturesScreen(edit chosen: Text = "") at "/pastures" in Shell {
  live land = await Server.pastures.land()
  live place = @land.places.first_where(it => it.id == @chosen)

  <title>{translate("Pastures")}</title>
  <hgroup>
    <h1>{translate("Pastures")}</h1>
    <p>{translate("Strays are looked for on the same pasture, and on those that adjoin it.")}</p>
  </hgroup>
  <div class="with-aside">
    if @land.places.is_empty() {
      <p class="empty">{translate("Add the cooperative's pastures, and they'll be drawn here.")}</p>
    } else {
      <EditableSketch land={@land} chosen={edit @chosen}/>
    }
    <div class="stack" id="pasture-forms" tabindex="-1">
      if @place is some(place) {
        <PastureForm key={place.id} place={place} land={@land} on.close={@chosen = ""}/>
      } else if not @land.places.is_empty() {
        <p class="muted">
          {translate(
            "Choose a pasture on the map or in the list to say what it adjoins, or to move it."
          )}
        </p>
      }
      <form
        class="card"
        on.submit={
          @chosen = await Server.pastures.add(form)
          form.reset()
        }
      >
        <Field label={translate("New pasture")} name="name" required autocomplete="off"/>
        <button>{translate("Add")}</button>
      </form>
    </div>
    if not @land.places.is_empty() {
      <PastureList
        land={@land}
        on.choose={
          @chosen = value
          Window.focus("pasture-forms")
          Window.scroll_into_view("pasture-forms")
        }
      />
    }
  </div>
}

view PastureList(land: Land, on.choose: Text) {
  live places = by_name(land.places)

  <ul class="list pasture-list" aria-label={translate("Pastures")}>
    for place in @places {
      neighbors = @places.filter(other => place.details.neighbors.has(other.id))
      <li>
        <button class="plain" on.click={on.choose(place.id)}>
          <div>
            <strong>{place.details.name}</strong>
            <small>
              if neighbors.is_empty() {
                {translate("Adjoins nothing")}
              } else {
                {say(:adjoins(locale.list(neighbors.map(other => other.details.name))))}
              }
            </small>
          </div>
          <Icon name={icons.chevron_right}/>
        </button>
      </li>
    }
  </ul>
}

fn by_name(take places: List<Place>) -> List<Place> {
  locale.sort_by(edit places, place => place.details.name)
  places
}

view EditableSketch(land: Land, edit chosen: Text) {
  live taken = land.places.map(place => place.spot)
  live free = if land.places.any(it => it.id == @chosen) { free_spots(@taken) } else { [] }

  <Sketch
    land={land}
    spots={@taken + @free}
    focus_id={@chosen}
    label={translate("Map of the pastures")}
  >
    for spot in @free key (spot.column, spot.row) {
      <MapButton
        spot={spot}
        label={say(:move_to(spot.column, spot.row))}
        on.press={await Server.pastures.move(@chosen, spot)}
      >
        <circle class="free-spot" r="26"/>
      </MapButton>
    }
    for place in land.places {
      <MapButton
        spot={place.spot}
        label={place.details.name}
        aria-pressed={place.id == @chosen}
        on.press={@chosen = place.id}
      >
        <Patch/>
        <text class="pasture-name" y="6">{fitted(place.details.name, 15)}</text>
      </MapButton>
    }
  </Sketch>
}

view MapButton(spot: Spot, label: Str, on.press, children: view(), ...g) {
  <g
    role="button"
    tabindex="0"
    aria-label={label}
    transform="translate({center(spot).x} {center(spot).y})"
    on.click={on.press()}
    on.keydown.enter={on.press()}
    ...
  >
    children()
  </g>
}

// The empty spots in and around the map, to which a pasture can be moved.
fn free_spots(taken: [Spot]) -> List<Spot> {
  var free = List<Spot>()
  for row in widened(taken.map(spot => spot.row)) {
    for column in widened(taken.map(spot => spot.column)) {
      if not taken.has(Spot { column, row }) { free.push(Spot { column, row }) }
    }
  }

  free
}

// From one less than the least of these to one more than the most.
fn widened(used: [Coordinate]) -> List<Coordinate> {
  var range = List<Coordinate>()
  for number in (used.min() else 0) - 1..=(used.max() else 0) + 1 {
    if Coordinate.of(number) is some(coordinate) { range.push(coordinate) }
  }

  range
}
