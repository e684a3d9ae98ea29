// The moves that are linked to one, and a coach's tools for changing those links.
import icons { Icon }
import widgets/combobox { Option }
import widgets/dialog
import widgets/toasts
import ../../src/linking
import ../../src/moves { MovePage }
import ../../src/outlook { ShownMove }
import ./move_views { StandingBadge, TickBox }
import ./pick_several { PickSeveral }
import ./typed_name

pub table Side | heading: Str             | if_empty: Str                     | add_label: Str {
  easier       | "Easier: its lead-ups"   | "None, so anyone can start here." | "Add an easier move"
  harder       | "Harder: where it leads" | "Nothing follows it yet."         | "Add a harder move"
}

// The easier and the harder end of the link between a move and a neighbor on this side.
fn Side.ends<T: Copy>(self, move: T, neighbor: T) -> (T, T) {
  if self is :easier { (neighbor, move) } else { (move, neighbor) }
}

pub view Neighbors(page: MovePage, side: Side, is_coach: Bool) {
  live neighbors = if side is :easier { page.easier } else { page.harder }

  <div class="stack neighbors {side.name}">
    <h2>{side.heading}</h2>
    if @neighbors.is_empty() {
      <p class="muted">{side.if_empty}</p>
    } else {
      <ul class="list">
        for neighbor in @neighbors {
          <li>
            <TickBox move={neighbor}/>
            <div><a href="/moves/{neighbor.id}">{neighbor.name}</a></div>
            <StandingBadge move={neighbor}/>
            if is_coach {
              (easier, harder) = side.ends(page.move, neighbor)
              <UnlinkButton easier={easier} harder={harder} aria-label="Unlink {neighbor.name}"/>
            }
          </li>
        }
      </ul>
    }
    if is_coach { <LinkPicker page={page} side={side}/> }
  </div>
}

view UnlinkButton(easier: ShownMove, harder: ShownMove, ...button) {
  <button
    class="ghost icon small"
    on.click={
      detail = "{harder.name} will be suggested to people who haven't ticked {easier.name}."
      if await dialog.confirm("Unlink these moves?", detail: detail, accept: "Unlink") {
        await Server.linking.unlink(easier.id, harder.id)
      }
    }
    ...
  >
    <Icon name={icons.x}/>
  </button>
}

view LinkPicker(page: MovePage, side: Side) {
  var typed = ""
  live all_moves = Server.moves.list()
  live entries = options_for(@all_moves else [])
  live taken = ([page.move] + page.easier + page.harder).map(move => move.id)

  // The server says whether the link is there already, since this screen may be behind.
  action link(neighbor: Option) {
    queue if running

    @typed = ""
    (easier, harder) = side.ends(page.move.id, neighbor.value)
    is_new = await Server.linking.link(easier, harder)
    if not is_new {
      toasts.show("{neighbor.label} is already linked to {page.move.name}.")
    }
  }

  // This hears only the keys that the list doesn't use, such as Enter while it's closed.
  <div
    on.keydown={
      if event.key == "Enter" and typed_name.whole(@entries, @typed) is some(named) { link(named) }
    }
  >
    <combobox.Combobox
      aria-label={side.add_label}
      placeholder="{side.add_label}…"
      mode={if typed_name.is_nothing(@entries, @typed) { :suggest } else { :auto_highlight }}
      text={@typed}
      options={typed_name.offered(@entries, @taken, @typed)}
      on.input={@typed = value}
      on.pick={link(value)}
    >
      view row(move) { {move.label} }
    </combobox.Combobox>
  </div>
}

// The field `lead_ups` of a new move's form. A move that's removed from the guide stays chosen, so
// that the new one isn't saved with fewer lead-ups than its coach meant.
pub view LeadUpsField(guide: [ShownMove]) {
  var chosen: List<Option> = []
  var typed = ""

  <fieldset name="lead_ups">
    <legend>"The easier moves that lead up to it"</legend>
    <PickSeveral
      aria-label="Lead-ups"
      name="lead_ups"
      placeholder="Add a lead-up…"
      no_options="No move matches that."
      entries={options_for(guide)}
      chosen={@chosen}
      typed={edit @typed}
      on.change={@chosen = value}
    >
      view row(move) { {move.label} }
      view chip(easier) {
        is_listed = guide.any(move => move.id == easier.value)
        <span>
          {easier.label} if not is_listed { " (removed)" }
        </span>
      }
    </PickSeveral>
    // Without this, Enter after a misspelled name would save the move without that lead-up.
    if not @typed.is_blank() {
      <input
        type="hidden"
        name="lead_ups"
        form-problem="Pick that lead-up from the list, or clear it."
      />
    }
    if @chosen.is_empty() {
      <p class="alert warning">"With no lead-ups, every beginner will be offered this move."</p>
    }
  </fieldset>
}

fn options_for(listed: [ShownMove]) -> List<Option> {
  listed.map(move => Option { value: move.id, label: move.name })
}
