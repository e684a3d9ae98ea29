// The moves that are linked to one, and a coach's tools for changing those links.
import icons { Icon }
import widgets/combobox { Option }
import widgets/dialog
import widgets/toasts
import ../../src/linking
import ../../src/moves { MovePage }
import ../../src/outlook { ShownMove }
import ./move_views { StandingBadge, TickBox }
import ./pick_by_name { PickOne, entries_for }

pub table Side | heading: Str             | if_empty: Str                     | add_label: Str {
  easier       | "Easier: its lead-ups"   | "None, so anyone can start here." | "Add an easier move"
  harder       | "Harder: where it leads" | "Nothing follows it yet."         | "Add a harder move"
}

// The easier and the harder end of the link between a move and a neighbor on this side.
fn Side.ends<T: Copy>(self, move: T, neighbor: T) -> (T, T) {
  if self is :easier { (neighbor, move) } else { (move, neighbor) }
}

pub view Neighbors(page: MovePage, side: Side, is_coach: Bool) {
  live neighbors = if side is :easier { page.easier } else { page.harder }

  <div class="stack neighbors {side.name}">
    <h2>{side.heading}</h2>
    if @neighbors.is_empty() {
      <p class="muted">{side.if_empty}</p>
    } else {
      <ul class="list">
        for neighbor in @neighbors {
          <li>
            <TickBox move={neighbor}/>
            <div><a href="/moves/{neighbor.id}">{neighbor.name}</a></div>
            <StandingBadge move={neighbor}/>
            if is_coach {
              (easier, harder) = side.ends(page.move, neighbor)
              <UnlinkButton easier={easier} harder={harder} aria-label="Unlink {neighbor.name}"/>
            }
          </li>
        }
      </ul>
    }
    if is_coach { <LinkPicker page={page} side={side}/> }
  </div>
}

view UnlinkButton(easier: ShownMove, harder: ShownMove, ...button) {
  <button
    class="ghost icon small"
    on.click={
      detail = "{harder.name} will be suggested to people who haven't ticked {easier.name}."
      if await dialog.confirm("Unlink these moves?", detail: detail, accept: "Unlink") {
        await Server.linking.unlink(easier.id, harder.id)
      }
    }
    ...
  >
    <Icon name={icons.x}/>
  </button>
}

view LinkPicker(page: MovePage, side: Side) {
  var typed = ""
  live all_moves = Server.moves.list()
  live entries = entries_for(@all_moves else [])
  live taken = ([page.move] + page.easier + page.harder).map(move => move.id)

  // The server says whether the link is there already, since this screen may be behind.
  action link(neighbor: Option) {
    queue if running

    @typed = ""
    (easier, harder) = side.ends(page.move.id, neighbor.value)
    is_new = await Server.linking.link(easier, harder)
    if not is_new {
      toasts.show("{neighbor.label} is already linked to {page.move.name}.")
    }
  }

  <PickOne
    label={side.add_label}
    entries={@entries}
    taken={@taken}
    text={edit @typed}
    on.pick={link(value)}
  />
}
