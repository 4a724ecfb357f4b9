// Where the coordinator keeps the pastures.
import messages { translate }
import ../../src/pastures
import ./layout { Shell }

view PasturesScreen() at "/pastures" in Shell {
  live places = await Server.pastures.list()

  <title>{translate("Pastures")}</title>
  <h1>{translate("Pastures")}</h1>
  <form
    class="row"
    on.submit={
      _ = await Server.pastures.add(form)
      form.reset()
    }
  >
    <div><input name="name" aria-label={translate("New pasture")} required/></div>
    <button class="primary">{translate("Add")}</button>
  </form>
  <ul class="list">
    for place in @places { <li>{place.name}</li> }
  </ul>
}
