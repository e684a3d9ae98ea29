// The part of a move's form that has its other setups. The server says if one is wrong.
import editing { Draft }
import icons { Icon }
import widgets/combobox { Option }
import ../../share/equipment { Equipment }
import ../../share/setup_limits { max_note_length, max_other_setups }
import ../../src/guide { MoveDetails }
import ./equipment_views { EquipmentPicture }
import ./pick_by_name { PickSeveral }

pub view OtherSetupsField(edit move: Draft<MoveDetails>) {
  <fieldset>
    <legend>"Other setups"</legend>
    <small>
      "Up to {max_other_setups} other ways to do it. A member gets the first that her park has all of."
    </small>
    for row, setup in @move.other_setups {
      number = row + 1
      <div class="setup" role="group" aria-label="Other setup {number}">
        <div class="row">
          <strong>"Other setup {number}"</strong>
          <button
            type="button"
            class="ghost small end"
            aria-label="Remove other setup {number}"
            on.click={_ = @move.other_setups.remove(row)}
          >
            "Remove"
          </button>
        </div>
        <EquipmentField
          needs={edit @move.other_setups[row].needs}
          label="Equipment for other setup {number}"
        />
        <div>
          <label>
            "What to do differently"
            <textarea
              rows="2"
              aria-label="What to do differently in other setup {number}"
              value={edit @move.other_setups[row].note}
            ></textarea>
            <small>"{setup.note.text().char_count()} of {max_note_length} characters"</small>
          </label>
        </div>
      </div>
    }
    if @move.other_setups.size < max_other_setups {
      <div>
        <button type="button" on.click={@move.other_setups.add().id.set(Random.below(1 << 50))}>
          <Icon name={icons.plus}/>"Add another setup"
        </button>
      </div>
    }
  </fieldset>
}

view EquipmentField(edit needs: Draft<List<Equipment>>, label: Str) {
  live chosen = @needs.value() else []

  <div>
    <PickSeveral
      aria-label={label}
      placeholder={if @chosen.is_empty() { "Add equipment…" } else { "Add…" }}
      no_options="No equipment matches that."
      if_unpicked="Pick that equipment from the list, or clear it."
      form-part={edit @needs}
      entries={Equipment.all.map(item => option_for(item))}
      chosen={@chosen.map(item => option_for(item))}
      on.change={@needs.set(value.filter_map(option => Equipment.from_name(option.value)))}
    >
      view row(option) { <ItemLabel option={option}/> }
      view chip(option) { <ItemLabel option={option}/> }
    </PickSeveral>
    if @chosen.is_empty() { <small>"With no equipment, it suits every park."</small> }
  </div>
}

fn option_for(item: Equipment) -> Option { Option { value: item.name, label: item.label } }

view ItemLabel(option: Option) {
  <span class="item-label">
    if Equipment.from_name(option.value) is some(item) { <EquipmentPicture item={item}/> }
    {option.label}
  </span>
}
