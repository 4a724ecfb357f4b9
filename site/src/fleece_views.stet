// How the fleece colors are named, drawn and entered.
import editing { Draft }
import messages { translate }
import ../../share/fleece { Color, Heads, Tally }

table Say                           | text: Literal? {
  short(animals: Int)               | `{animals, number} short`
  over(animals: Int)                | `{animals, number} over`
  animals(count: Int, color: Color) | `{count, number} {color, select, white {white} fawn {fawn} brown {brown} gray {gray} black {black} other {spotted}}`
}

Say is translated

pub fn color_name(color: Color) -> Text {
  match color {
    :white => translate("White")
    :fawn => translate("Fawn")
    :brown => translate("Brown")
    :gray => translate("Gray")
    :black => translate("Black")
    :spotted => translate("Spotted")
  }
}

pub view Swatch(color: Color) {
  <span class="swatch fleece-{color.name}" aria-hidden="true"></span>
}

pub fn animals_text(count: Int, color: Color) -> Text { say(:animals(count, color)) }

pub view Animals(color: Color, count: Int) {
  <span class="animals"><Swatch color={color}/> {animals_text(count, color)}</span>
}

pub view Difference(by: Int) {
  if by < 0 {
    <span class="badge danger">{say(:short(-by))}</span>
  } else {
    <span class="badge extra">{say(:over(by))}</span>
  }
}

// A field for each color. `hint` draws what goes under one, given what has been typed in it.
pub view TallyFields(edit tally: Draft<Tally>, hint: view(Color, Heads?)) {
  <div class="tally">
    <HeadsField color={:white} heads={edit @tally.white} hint={hint}/>
    <HeadsField color={:fawn} heads={edit @tally.fawn} hint={hint}/>
    <HeadsField color={:brown} heads={edit @tally.brown} hint={hint}/>
    <HeadsField color={:gray} heads={edit @tally.gray} hint={hint}/>
    <HeadsField color={:black} heads={edit @tally.black} hint={hint}/>
    <HeadsField color={:spotted} heads={edit @tally.spotted} hint={hint}/>
  </div>
}

view HeadsField(color: Color, edit heads: Draft<Heads>, hint: view(Color, Heads?)) {
  <div class="heads">
    <label>
      <span><Swatch color={color}/> {color_name(color)}</span>
      <input inputmode="numeric" autocomplete="off" required value={edit @heads}/>
    </label>
    hint(color, @heads.value())
  </div>
}
