// One family's moves as a map, on which a member ticks and stars them.
import unicode
import ../../share/equipment { Equipment }
import ../../share/family { Family }
import ../../src/outlook { ShownMove }
import ../../src/today
import ../../src/visit { Standing }
import ./equipment_views { EquipmentPicture }
import ./map_layout { Node, Spot }
import ./move_views { StandingBadge, Star, TickBox }
import ./wording

// These are in pixels. If a name needs more room, every box and gap grows in proportion, so the
// lines still meet the boxes.
const node_height = 92
const row_gap = 36
const row_height = node_height + row_gap
const max_column_width = 210.0

pub view MoveMap(guide: [ShownMove], family: Family) {
  live layout = map_layout.arrange(guide, family)
  live height = @layout.rows * row_height - row_gap

  <div class="map-frame">
    <div
      class="map"
      style.grid-template-columns="1fr {@layout.columns - 1.0}fr"
      style.grid-auto-rows="{node_height}fr {row_gap}fr"
      style.max-width="{@layout.columns * max_column_width}px"
    >
      <svg class="lines" viewBox="0 0 100 {@height}" preserveAspectRatio="none" aria-hidden="true">
        for line in @layout.lines key (line.easier, line.harder) {
          <path class.done={line.is_done} d={path_through(line.spots, @layout.columns)}/>
        }
      </svg>
      for node in @layout.nodes key node.move.id {
        <MapNode node={node} columns={@layout.columns} is_guest={node.move.family != family}/>
      }
    </div>
  </div>
}

view MapNode(node: Node, columns: F64, is_guest: Bool) {
  live move = node.move

  <div
    class="node {@move.standing.name}"
    style.grid-row="{2 * node.spot.row + 1}"
    style.left="{percent_across(node.spot, columns) * columns - 50.0}%"
    style.min-height="{node_height}px"
  >
    <a href="/moves/{@move.id}">
      for i, word in unicode.words(@move.name) key i {
        if i > 0 { " " }
        <span class="word">{word}</span>
      }
    </a>
    if is_guest { <small class="family muted">{@move.family.label}</small> }
    <span class="sr-only"><StandingBadge move={@move}/></span>
    <div class="controls">
      <label><TickBox move={@move}/></label>
      if not is_guest { <Pictures needs={@move.setups.hers().needs}/> }
      <Star move={@move}/>
    </div>
  </div>
}

// The style sheet shows as many places as fit. If that isn't all, the last one shows its count.
view Pictures(needs: [Equipment]) {
  <span class="pictures" style.--places="{min(needs.size, 2)}">
    for i, item in needs key item {
      <span class="place">
        <EquipmentPicture item={item}/>
        <span class="more" aria-hidden="true">"+{needs.size - i}"</span>
      </span>
    }
  </span>
}

fn percent_across(spot: Spot, columns: F64) -> F64 { 50.0 + 100.0 * spot.x / columns }

// A line curves in the gaps between rows, and goes straight down through any row that it crosses.
fn path_through(spots: [Spot], columns: F64) -> Text {
  var path = ""
  for i in 1..spots.size {
    (from, to) = (percent_across(spots[i - 1], columns), percent_across(spots[i], columns))
    bottom = spots[i].row * row_height
    (top, middle) = (bottom - row_gap, bottom - row_gap / 2)
    path.add(if i == 1 { "M" } else { "L" })
    path.add("{from} {top}C{from} {middle} {to} {middle} {to} {bottom}")
  }

  path
}

pub view Legend() {
  live park_name = Server.today.park_name()

  <div class="row legend">
    for standing in Standing.all {
      <small>
        <span class="swatch {standing.name}"></span>
        {wording.standing_label(standing)} if standing is :ready
            and @park_name is some(some(name)) {
          " at {name}"
        }
      </small>
    }
  </div>
}
