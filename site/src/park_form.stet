// Where a member adds a park, or changes its name and directions.
import calls
import editing { Draft }
import router
import widgets/dialog
import ../../share/equipment { Equipment }
import ../../src/account
import ../../src/park_upkeep
import ../../src/parks
import ./equipment_views { EquipmentTile }
import ./layout { Field, Shell }

view NewParkScreen() at "/parks/new" in Shell {
  <title>"Add a park"</title>
  <main class="flow narrow">
    <h1>"Add a park"</h1>
    // allow(unchecked-edit): This form only adds, and every field starts blank.
    <form
      on.submit={
        id = await Server.park_upkeep.add(form)
        router.push("/parks/{id}")
      }
    >
      <Field label="Name" name="name" required autocomplete="off"/>
      <Field label="How to find the bars" name="directions" autocomplete="off"/>
      <fieldset>
        <legend>"What's there"</legend>
        <div class="tiles">
          for item in Equipment.all {
            <EquipmentTile item={item}>
              <input type="checkbox" aria-label={item.label} name="equipment" value={item.name}/>
            </EquipmentTile>
          }
        </div>
      </fieldset>
      <footer>
        <button type="button" on.click={router.push("/parks")}>"Cancel"</button>
        <button class="primary">"Add the park"</button>
      </footer>
    </form>
  </main>
}

view EditParkScreen(id: Text) at "/parks/{id}/edit" in Shell {
  live park = await Server.parks.one(id)
  live is_coach = await Server.account.is_coach()
  live decision = calls.deciding_on(@park.details)
  var draft = Draft.of(@park.details)

  action remove() {
    skip if running

    question = "Remove {@park.details.name}?"
    detail = "Its equipment and its history go too. This can't be undone."
    if await dialog.confirm(question, detail: detail, accept: "Remove", is_destructive: true) {
      await Server.park_upkeep.remove(id, @decision.seen)
      router.push("/parks")
    }
  }

  <title>"Edit {@park.details.name}"</title>
  <main class="flow narrow">
    <header>
      <h1>"Edit {@park.details.name}"</h1>
      if @is_coach {
        <button class="ghost danger" on.click={remove()}>"Remove this park"</button>
      }
    </header>
    <form
      edits={edit @draft}
      key={id}
      on.submit={
        await Server.park_upkeep.edit_details(id, form)
        router.push("/parks/{id}")
      }
    >
      <Field label="Name" value={edit @draft.name} required autocomplete="off"/>
      <Field label="How to find the bars" value={edit @draft.directions} autocomplete="off"/>
      <footer>
        <button type="button" on.click={router.push("/parks/{id}")}>"Cancel"</button>
        <button class="primary">"Save"</button>
      </footer>
    </form>
  </main>
}
