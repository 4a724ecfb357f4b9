// How long a herd has been short or over, and what a silent one was last left with.
import messages { translate }
import ../../share/fleece { Color }
import ../../src/board { HerdLine, Off }
import ./fleece_views { Swatch, color_name }
import ./wording { day_name }

table Say                            | text: Literal? {
  short_since(day: Text)             | `Short since {day}`
  over_since(day: Text)              | `Over since {day}`
  was_short(animals: Int, day: Text) | `{animals, number} short on {day}`
  was_over(animals: Int, day: Text)  | `{animals, number} over on {day}`
}

Say is translated

// This is none on an evening that closed before strays carried over.
pub fn off_in(herd: HerdLine, color: Color) -> Off? {
  herd.off.first_where(it => it.color == color)
}

pub view Since(herd: HerdLine, color: Color) {
  if off_in(herd, color) is some(off) {
    day = day_name(off.since)
    <small class="since">
      {say(if off.by < 0 { :short_since(day) } else { :over_since(day) })}
    </small>
  }
}

pub view LastLeft(herd: HerdLine) {
  if herd.reported is none and not herd.off.is_empty() {
    <div class="last-left">
      <small class="eyebrow">{translate("Left from its last count")}</small>
      for off in herd.off {
        day = day_name(off.counted_on)
        <span>
          <Swatch color={off.color}/>
          " {color_name(off.color)}: "
          {say(if off.by < 0 { :was_short(-off.by, day) } else { :was_over(off.by, day) })}
        </span>
      }
    </div>
  }
}
