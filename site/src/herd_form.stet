// The screens where the coordinator adds a herd, or changes one.
import editing { Draft }
import messages { translate }
import router
import ../../share/fleece { Heads }
import ../../src/herds { Details }
import ../../src/pastures { Place }
import ../../src/people { Person }
import ./fleece_views { TallyFields }
import ./layout { Field, Shell }

view NewHerdScreen() at "/herds/new" in Shell {
  live land = await Server.pastures.land()
  live everyone = await Server.people.list()
  var draft =
    Draft<Details>.blank().preset((edit new) => new.expected.set(fleece.by_color(_ => Heads(0))))

  <title>{translate("Add a herd")}</title>
  <h1>{translate("Add a herd")}</h1>
  if @land.places.is_empty() {
    <p class="empty">
      {translate("A herd needs a home pasture.")}
      <a class="button" href="/pastures">{translate("Add the pastures")}</a>
    </p>
  } else {
    <form
      class="card sheet"
      edits={edit @draft}
      key={1}
      on.submit={
        _ = await Server.herds.add(form)
        form.reset()
        router.push("/herds")
      }
    >
      <HerdFields herd={edit @draft} places={@land.places} everyone={@everyone}/>
      <Buttons/>
    </form>
  }
}

view HerdScreen(id: Text) at "/herds/{id}" in Shell {
  live saved = await Server.herds.one(id)
  live land = await Server.pastures.land()
  live everyone = await Server.people.list()
  var draft = Draft.of(@saved.details)

  <title>{@saved.details.name}</title>
  <h1>{@saved.details.name}</h1>
  <form
    class="card sheet"
    edits={edit @draft}
    key={id}
    on.submit={
      await Server.herds.update(id, form)
      router.push("/herds")
    }
  >
    <HerdFields herd={edit @draft} places={@land.places} everyone={@everyone}/>
    if @saved.has_reported {
      <label>
        <input type="checkbox" name="is_for_tonight"/>
        {translate("Also use these numbers for the count that's already in")}
      </label>
    }
    <label>
      <input type="checkbox" checked={edit @draft.is_retired}/>
      {translate("This herd has left the cooperative")}
    </label>
    if @draft.is_retired.value() == true and not @saved.details.is_retired {
      <small class="muted">{translate("It stays on the board until this evening closes.")}</small>
    }
    <Buttons/>
  </form>
}

view HerdFields(edit herd: Draft<Details>, places: List<Place>, everyone: List<Person>) {
  <div class="columns">
    <Field label={translate("Name")} value={edit @herd.name} required autocomplete="off"/>
    <Field
      label={translate("Ear mark")}
      value={edit @herd.ear_mark}
      placeholder={translate("Red and green ribbons")}
    />
  </div>
  <div class="columns">
    <div>
      <label>
        {translate("Herder")}
        <select value={edit @herd.herder_id}>
          <option value="">{translate("Nobody")}</option>
          for person in everyone {
            <option value={person.id}>"{person.name} ({person.email})"</option>
          }
        </select>
      </label>
    </div>
    <div>
      <label>
        {translate("Home pasture")}
        <select value={edit @herd.home_id} required>
          <option value="">{translate("Choose…")}</option>
          for place in places { <option value={place.id}>{place.details.name}</option> }
        </select>
      </label>
    </div>
  </div>
  <h2>{translate("Expected numbers")}</h2>
  <TallyFields tally={edit @herd.expected}/>
}

view Buttons() {
  <footer>
    <button class="primary">{translate("Save")}</button>
    <button type="button" on.click={router.push("/herds")}>{translate("Cancel")}</button>
  </footer>
}
