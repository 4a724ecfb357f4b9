// How the fleece colors are named, drawn and entered.
import editing { Draft }
import messages { translate }
import ../../share/fleece { Color, Heads, Tally }

table Say                           | text: Literal? {
  short(animals: Int)               | `{animals, number} short`
  over(animals: Int)                | `{animals, number} over`
  animals(count: Int, color: Color) | `{count, number} {color, select, white {white} fawn {fawn} brown {brown} gray {gray} black {black} other {spotted}}`
}

Say is translated

pub fn color_name(color: Color) -> Text {
  match color {
    :white => translate("White")
    :fawn => translate("Fawn")
    :brown => translate("Brown")
    :gray => translate("Gray")
    :black => translate("Black")
    :spotted => translate("Spotted")
  }
}

pub view Swatch(color: Color) {
  <span class="swatch fleece-{color.name}" aria-hidden="true"></span>
}

pub view Alpaca(color: Color) {
  <svg class="alpaca fleece-{color.name}" viewBox="0 0 24 24" aria-hidden="true">
    <path d="M5.2 1.5 6.6 4.2h1l1-2.4 1 3v5.7h7.9c2.5 0 4 1.1 4.9 2.9l-1.8.2v8.9h-2.4l-.8-4.5h-7l-.8 4.5H7.2l-.6-5C5.4 16.4 5 15 5 13.4v-5H3.2c-1.6 0-1.6-2.6 0-2.9l1.6-.7Z"/>
    if color is :spotted {
      <circle cx="15" cy="13.8" r="2.6"/> <circle cx="7.5" cy="10" r="1.6"/>
    }
  </svg>
}

pub view Animals(color: Color, count: Int) {
  <span class="animals"><Alpaca color={color}/> {say(:animals(count, color))}</span>
}

pub view Difference(by: Int) {
  if by < 0 {
    <span class="badge danger">{say(:short(-by))}</span>
  } else {
    <span class="badge extra">{say(:over(by))}</span>
  }
}

// A field for each color. `hint` draws what goes under one, given what has been typed in it.
pub view TallyFields(edit tally: Draft<Tally>, hint: view(Color, Heads?)) {
  <div class="tally">
    <HeadsField color={:white} heads={edit @tally.white} hint={hint}/>
    <HeadsField color={:fawn} heads={edit @tally.fawn} hint={hint}/>
    <HeadsField color={:brown} heads={edit @tally.brown} hint={hint}/>
    <HeadsField color={:gray} heads={edit @tally.gray} hint={hint}/>
    <HeadsField color={:black} heads={edit @tally.black} hint={hint}/>
    <HeadsField color={:spotted} heads={edit @tally.spotted} hint={hint}/>
  </div>
}

view HeadsField(color: Color, edit heads: Draft<Heads>, hint: view(Color, Heads?)) {
  <div class="heads">
    <label>
      <span><Swatch color={color}/> {color_name(color)}</span>
      <input inputmode="numeric" autocomplete="off" required value={edit @heads}/>
    </label>
    hint(color, @heads.value())
  </div>
}
