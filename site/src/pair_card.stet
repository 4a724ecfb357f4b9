// The card for two herds, one of which may have the other's animals.
import icons { Icon }
import messages { translate }
import ../../share/fleece { Color }
import ../../src/board { Board, HerdLine }
import ../../src/matching { Pairing }
import ./fleece_views { Animals }
import ./lookup { herd_in, keeper, pasture_name }
import ./run_views { Since }

table Say          | text: Literal? {
  call(name: Text) | `Call {name}`
}

Say is translated

pub view PairCard(board: Board, pairing: Pairing, animals: Int, title: Str, children: view()) {
  <li class="card finding">
    <header>
      <h3>{title}</h3>
      <Animals color={pairing.color} count={animals}/>
    </header>
    <div class="pair">
      <Side
        board={board}
        herd={herd_in(board, pairing.owner_id)}
        color={pairing.color}
        label={translate("Missing from")}
      />
      <Icon name={icons.arrow_left}/>
      <Side
        board={board}
        herd={herd_in(board, pairing.finder_id)}
        color={pairing.color}
        label={translate("Extra with")}
      />
    </div>
    children()
  </li>
}

view Side(board: Board, herd: HerdLine, color: Color, label: Str) {
  <div class="party">
    <small class="eyebrow">{label}</small>
    <strong>{keeper(herd)}</strong>
    <small class="muted">{herd.name}</small>
    <small class="muted"><Icon name={icons.map_pin}/> {pasture_name(board, herd.pasture_id)}</small>
    <Since herd={herd} color={color}/>
    <CallLink board={board} herd={herd}/>
  </div>
}

pub view CallLink(board: Board, herd: HerdLine) {
  if not herd.phone.is_blank() and board.my_herd_id != herd.id {
    <a class="call" href={dial(herd.phone)} title={herd.phone}>
      <Icon name={icons.phone}/>
      {say(:call(keeper(herd)))}
    </a>
  }
}

// A plus sign that's put into an address is escaped, which not every phone undoes.
pub fn dial(phone: Str) -> Href {
  digits = phone.replace(" ", "")
  if digits.strip_prefix("+") is some(rest) { "tel:+{rest}" } else { "tel:{digits}" }
}

// This stands where the button to confirm would be.
pub view BorrowedHerdNotice() {
  <p class="alert warning">
    {translate(
      "A coordinator can confirm only for a herd that was theirs when the evening opened."
    )}
  </p>
}
