// The screens where the coordinator adds a herd, or changes one.
import editing { Draft }
import messages { translate }
import router
import time { Date }
import ../../share/fleece { Heads }
import ../../src/herds { Details }
import ../../src/pastures { Place }
import ../../src/people { Person }
import ./fleece_views { TallyFields }
import ./layout { Field, Shell }
import ./wording { evening_name }

table Say                | text: Literal? {
  waiting(evening: Text) | `These numbers are waiting for {evening}. Under each is the one that''s in force until then.`
  in_force(heads: Int)   | `{heads, number} in force`
}

Say is translated

view NewHerdScreen() at "/herds/new" in Shell {
  live land = await Server.pastures.land()
  live everyone = await Server.people.list()
  var draft =
    Draft<Details>.blank().preset((edit new) => new.expected.set(fleece.by_color(_ => Heads(0))))

  <title>{translate("Add a herd")}</title>
  <h1>{translate("Add a herd")}</h1>
  if @land.places.is_empty() {
    <p class="empty">
      {translate("A herd needs a home pasture.")}
      <a class="button" href="/pastures">{translate("Add the pastures")}</a>
    </p>
  } else {
    <form
      class="card sheet"
      edits={edit @draft}
      key={1}
      on.submit={
        _ = await Server.herds.add(form)
        form.reset()
        router.push("/herds")
      }
    >
      <HerdFields herd={edit @draft} places={@land.places} everyone={@everyone}/>
      <h2>{translate("Expected numbers")}</h2>
      <TallyFields tally={edit @draft.expected}/>
      <Buttons/>
    </form>
  }
}

view HerdScreen(id: Text) at "/herds/{id}" in Shell {
  live saved = await Server.herds.one(id)
  live land = await Server.pastures.land()
  live everyone = await Server.people.list()
  live is_waiting = @saved.in_force != @saved.details.expected
  var draft = Draft.of(@saved.details)

  <title>{@saved.details.name}</title>
  <h1>{@saved.details.name}</h1>
  <form
    class="card sheet"
    edits={edit @draft}
    key={id}
    on.submit={
      await Server.herds.update(id, form)
      router.push("/herds")
    }
  >
    <HerdFields herd={edit @draft} places={@land.places} everyone={@everyone}/>
    <h2>{translate("Expected numbers")}</h2>
    if @is_waiting {
      <p class="alert">{say(:waiting(evening_name(@saved.tomorrow)))}</p>
    }
    <TallyFields tally={edit @draft.expected}>
      view hint(color, _) {
        if @is_waiting {
          <small class="hint muted">{say(:in_force(@saved.in_force.of(color)))}</small>
        }
      }
    </TallyFields>
    if @is_waiting or @draft.expected.value() != @saved.details.expected {
      <EveningChoice tonight={@saved.tonight} tomorrow={@saved.tomorrow}/>
    }
    <label>
      <input type="checkbox" checked={edit @draft.is_retired}/>
      {translate("This herd has left the cooperative")}
    </label>
    if @draft.is_retired.value() == true and not @saved.details.is_retired {
      <small class="muted">{translate("It stays on the board until this evening closes.")}</small>
    }
    <Buttons/>
  </form>
}

view HerdFields(edit herd: Draft<Details>, places: List<Place>, everyone: List<Person>) {
  <div class="columns">
    <Field label={translate("Name")} value={edit @herd.name} required autocomplete="off"/>
    <Field
      label={translate("Ear mark")}
      value={edit @herd.ear_mark}
      placeholder={translate("Red and green ribbons")}
    />
  </div>
  <div class="columns">
    <div>
      <label>
        {translate("Herder")}
        <select value={edit @herd.herder_id}>
          <option value="">{translate("Nobody")}</option>
          for person in everyone {
            <option value={person.id}>"{person.name} ({person.email})"</option>
          }
        </select>
      </label>
    </div>
    <div>
      <label>
        {translate("Home pasture")}
        <select value={edit @herd.home_id} required>
          <option value="">{translate("Choose…")}</option>
          for place in places { <option value={place.id}>{place.details.name}</option> }
        </select>
      </label>
    </div>
  </div>
}

// Neither is chosen for her, since a wrong guess makes strays out of nothing.
view EveningChoice(tonight: Date, tomorrow: Date) {
  <fieldset name="begins" class="stack tight">
    <legend>{translate("With which evening do these numbers begin?")}</legend>
    for day in [tonight, tomorrow] key day {
      <label><input type="radio" name="begins" value={day}/> {evening_name(day)}</label>
    }
    <small class="muted">
      {translate("If the herd changed after it was counted, choose the later one.")}
    </small>
  </fieldset>
}

view Buttons() {
  <footer>
    <button class="primary">{translate("Save")}</button>
    <button type="button" on.click={router.push("/herds")}>{translate("Cancel")}</button>
  </footer>
}
