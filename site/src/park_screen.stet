// One park, where members keep its list of equipment correct.
import calls
import icons { Icon }
import widgets/toasts
import ../../share/equipment { Equipment }
import ../../share/history { history_step }
import ../../src/account
import ../../src/park_upkeep
import ../../src/parks { ShownPark }
import ../../src/today
import ./equipment_views { EquipmentTile }
import ./layout { Shell }
import ./park_reports { CoachHistory, History, LastCheck }
import ./parks_screen { GoToToday, TrainHere, YourPark }

view ParkScreen(id: Text, edit changes: Size = history_step) at "/parks/{id}" in Shell {
  live park = await Server.parks.one(id)
  live latest = await Server.parks.history(id, count: @changes)
  live is_coach = await Server.account.is_coach()
  live chosen_id = await Server.today.chosen_park_id()
  live is_chosen = @chosen_id == id

  <title>{@park.details.name}</title>
  <main class="flow">
    <header>
      <hgroup>
        <h1>{@park.details.name}</h1>
        if @is_chosen { <p><YourPark/></p> }
        <p>{@park.details.directions}</p>
      </hgroup>
      <div class="row">
        <a class="button ghost" href="/parks/{id}/edit"><Icon name={icons.pencil}/>"Edit"</a>
        if @is_chosen {
          <GoToToday class="primary"/>
        } else {
          <TrainHere park={@park} class="primary"/>
        }
      </div>
    </header>
    <div class="with-aside">
      <EquipmentList park={@park}/>
      <aside class="stack">
        <h2>"Latest changes"</h2>
        if @is_coach {
          <CoachHistory park_id={id} reports={@latest.reports}/>
        } else {
          <History reports={@latest.reports}/>
        }
        if @latest.has_older {
          <div><button on.click={@changes += history_step}>"Show older"</button></div>
        }
      </aside>
    </div>
  </main>
}

view EquipmentList(park: ShownPark) {
  // A box shows what's being saved until the server replies, and goes back if that's refused.
  live shown = Equipment.all.filter(item => {
    saving = Server.park_upkeep.set_equipment.pending.last_where(
      call => call.args.id == park.id and call.args.item == item
    )

    saving?.args.is_there else park.equipment.has(item)
  })

  live decision = calls.deciding_on(@shown)

  <div class="stack">
    <hgroup>
      <h2>"What's here"</h2>
      <p>"Tick what's there and safe to use. Each change is saved for the whole crew."</p>
    </hgroup>
    <div class="tiles">
      for item in Equipment.all {
        <EquipmentSwitch park={park} item={item} is_there={@shown.has(item)}/>
      }
    </div>
    <div class="row">
      <button
        on.click={
          await Server.park_upkeep.confirm(park.id, @decision.seen)
          toasts.show("Thanks for checking!", kind: :success)
        }
      >
        <Icon name={icons.check_check}/>"This list is still right"
      </button>
      <span class="muted"><LastCheck report={park.last_check}/></span>
    </div>
  </div>
}

view EquipmentSwitch(park: ShownPark, item: Equipment, is_there: Bool) {
  <EquipmentTile item={item}>
    <input
      type="checkbox"
      aria-label={item.label}
      checked={is_there}
      on.change={Server.park_upkeep.set_equipment(park.id, item, checked)}
    />
  </EquipmentTile>
}
