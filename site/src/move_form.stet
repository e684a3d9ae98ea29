// Where a coach describes a move.
import calls
import editing { Draft }
import router
import widgets/combobox { Option }
import widgets/dialog
import ../../share/equipment { Equipment }
import ../../share/family { Family }
import ../../src/coaching
import ../../src/guide { MoveDetails }
import ../../src/moves
import ../../src/outlook { ShownMove }
import ./equipment_views { EquipmentTile }
import ./layout { Field, Shell }
import ./pick_by_name { PickSeveral, entries_for }
import ./setup_fields { OtherSetupsField }

view NewMoveScreen() at "/moves/new" in Shell {
  live _allowed = await Server.coaching.check_may_add()
  live guide = await Server.moves.list()
  var draft = Draft<MoveDetails>.blank().preset((edit new) => new.family.set(:pull))

  <title>"Add a move"</title>
  <main class="flow narrow">
    <hgroup>
      <h1>"Add a move"</h1>
      <p>"Describe it and choose its lead-ups. You can then link it to harder moves."</p>
    </hgroup>
    <form
      edits={edit @draft}
      key={1}
      on.submit={
        id = await Server.coaching.add_move(form)
        router.push("/moves/{id}")
      }
    >
      <MoveFields move={edit @draft}/>
      <LeadUpsField guide={@guide}/>
      <footer>
        <button type="button" on.click={router.push("/moves")}>"Cancel"</button>
        <button class="primary">"Add the move"</button>
      </footer>
    </form>
  </main>
}

view EditMoveScreen(id: Text) at "/moves/{id}/edit" in Shell {
  live details = await Server.coaching.details(id)
  live decision = calls.deciding_on(@details)
  var draft = Draft.of(@details)

  action remove() {
    skip if running

    detail = "It will go from everyone's ticks and favorites too. This can't be undone."
    question = "Remove {@details.name}?"
    if await dialog.confirm(question, detail: detail, accept: "Remove", is_destructive: true) {
      await Server.coaching.remove_move(id, @decision.seen)
      router.push("/moves")
    }
  }

  <title>"Edit {@details.name}"</title>
  <main class="flow narrow">
    <header>
      <h1>"Edit {@details.name}"</h1>
      <button class="ghost danger" on.click={remove()}>"Remove this move"</button>
    </header>
    <form
      edits={edit @draft}
      key={id}
      on.submit={
        await Server.coaching.edit_move(id, form)
        router.push("/moves/{id}")
      }
    >
      <MoveFields move={edit @draft}/>
      <footer>
        <button type="button" on.click={router.push("/moves/{id}")}>"Cancel"</button>
        <button class="primary">"Save"</button>
      </footer>
    </form>
  </main>
}

view MoveFields(edit move: Draft<MoveDetails>) {
  <div class="columns">
    <Field label="Name" value={edit @move.name} required autocomplete="off"/>
    <label>
      "Family"
      <select value={edit @move.family}>
        for family in Family.all { <option value={family.name}>{family.label}</option> }
      </select>
    </label>
  </div>
  <Field
    label="Goal for a tick"
    value={edit @move.goal}
    required
    placeholder="3 sets of 8 clean reps"
  />
  <div>
    <label>"How to do it" <textarea rows="4" value={edit @move.instructions}></textarea></label>
  </div>
  <fieldset>
    <legend>"Main setup: everything that it needs"</legend>
    <div class="tiles">
      for item in Equipment.all {
        <EquipmentTile item={item}>
          <input
            type="checkbox"
            aria-label={item.label}
            value={item.name}
            checked={edit @move.needs}
          />
        </EquipmentTile>
      }
    </div>
  </fieldset>
  <OtherSetupsField move={edit @move}/>
}

// The field `lead_ups` of a new move's form. A move that's removed from the guide stays chosen, so
// that the new one isn't saved with fewer lead-ups than its coach meant.
view LeadUpsField(guide: [ShownMove]) {
  var chosen: List<Option> = []

  <fieldset name="lead_ups">
    <legend>"The easier moves that lead up to it"</legend>
    <PickSeveral
      aria-label="Lead-ups"
      name="lead_ups"
      placeholder="Add a lead-up…"
      no_options="No move matches that."
      if_unpicked="Pick that lead-up from the list, or clear it."
      entries={entries_for(guide)}
      chosen={@chosen}
      on.change={@chosen = value}
    >
      view row(move) { {move.label} }
      view chip(easier) {
        is_listed = guide.any(move => move.id == easier.value)
        <span>
          {easier.label} if not is_listed { " (removed)" }
        </span>
      }
    </PickSeveral>
    if @chosen.is_empty() {
      <p class="alert warning">"With no lead-ups, every beginner will be offered this move."</p>
    }
  </fieldset>
}
