// The first screen.
import messages { translate }
import ./layout { Shell }

view HomeScreen() at "/" in Shell {
  <h1>{translate("You don't have a herd yet")}</h1>
}
