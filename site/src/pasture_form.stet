// The form for one pasture: its name, and the pastures that it adjoins.
import calls
import editing { Draft }
import messages { translate }
import text_search
import widgets/combobox { MultiSelect, Option }
import widgets/dialog
import widgets/toasts
import ../../src/pastures { Land, Place }
import ./layout { Field }

table Say            | text: Literal? {
  remove(name: Text) | `Remove {name}?`
}

Say is translated

pub view PastureForm(place: Place, land: Land, on.close) {
  var draft = Draft.of(place.details)
  var search = ""
  live decision = calls.deciding_on(place)
  live others = land.places
    .filter(other => other.id != place.id)
    .map(other => Option { value: other.id, label: other.details.name })
  live neighbors = @draft.neighbors.value() else []

  <form
    class="card"
    edits={edit @draft}
    key={place.id}
    on.submit={
      await Server.pastures.update(place.id, form)
      toasts.show(translate("Saved"), kind: :success)
      on.close()
    }
  >
    <h2>{place.details.name}</h2>
    <Field label={translate("Name")} value={edit @draft.name} required autocomplete="off"/>
    <div class="stack tight">
      <label for="neighbors">{translate("Adjoins")}</label>
      <MultiSelect
        id="neighbors"
        chosen={@others.filter(other => @neighbors.has(other.value))}
        options={@others.filter(other => text_search.contains(other.label, @search))}
        on.search={@search = value}
        on.change={@draft.neighbors.set(value.map(option => option.value))}
      />
      <small class="muted">{translate("To move it on the map, press an empty circle.")}</small>
    </div>
    <footer>
      <button class="primary">{translate("Save")}</button>
      <button type="button" on.click={on.close()}>{translate("Cancel")}</button>
      <button
        type="button"
        class="ghost end"
        on.click={
          question = say(:remove(place.details.name))
          if await dialog.confirm(question, accept: translate("Remove it"), is_destructive: true) {
            await Server.pastures.remove(@decision.seen)
          }
        }
      >
        {translate("Remove")}
      </button>
    </footer>
  </form>
}
