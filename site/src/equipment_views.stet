// How equipment is drawn.
import icons { Icon }
import ../../share/equipment { Equipment }

// Each drawing is 48 units square, and stands on its bottom edge. This is the part that holds it
// up.
table frame_path(item: Equipment) -> Literal {
  :high_bar      => "M9 47V4M39 47V4"
  :low_bar       => "M8 47V23M40 47V23"
  :parallel_bars => "M8 47V27M32 47V27M16 47V19M40 47V19"
  :parallettes   => "M6 47V38M19 47V38M29 47V38M42 47V38"
  :wall_bars     => "M13 47V3M35 47V3"
  :monkey_bars   => "M3 47V15M38 47V15M10 47V6M45 47V6"
  :rings         => "M5 47V4H43V47M17 4V20M31 4V20"
  :bench         => "M10 47V34M38 47V34"
  :sit_up_bench  => "M9 47V39M36 47V27L39 19"
  :pole          => "M17 47H31"
  :wall          => "M6 47V11H42V47M6 20H42M6 29H42M6 38H42M24 11V20M15 20V29M33 20V29M24 29V38M15 38V47M33 38V47"
  :rope          => "M11 47V4H36M11 14L21 4"
}

// The part that one holds or stands on.
table grip_path(item: Equipment) -> Literal {
  :high_bar      => "M5 8H43"
  :low_bar       => "M4 27H44"
  :parallel_bars => "M3 27H36M12 19H45"
  :parallettes   => "M4 38H21M27 38H44"
  :wall_bars     => "M13 8H35M13 16H35M13 24H35M13 32H35M13 40H35"
  :monkey_bars   => "M3 15H38L45 6H10ZM15 15L22 6M26 15L33 6"
  :rings         => "M17 20a4.5 4.5 0 1 0 .01 0M31 20a4.5 4.5 0 1 0 .01 0"
  :bench         => "M4 34H44"
  :sit_up_bench  => "M4 41L40 25M35 18H44"
  :pole          => "M24 44V3"
  :wall          => "M4 11H44"
  :rope          => "M31 7c-3 7 3 11 0 18s3 10 0 16"
}

pub view EquipmentPicture(item: Equipment) {
  <svg class="equipment-picture" viewBox="0 0 48 48" aria-hidden="true">
    <path class="frame" d={frame_path(item)}/>
    <path class="grip" d={grip_path(item)}/>
  </svg>
}

// What a move needs.
pub view Needs(needs: [Equipment]) {
  <ul class="needs" aria-label="Equipment needed">
    if needs.is_empty() { <li>"No equipment"</li> }
    for item in needs key item { <li><EquipmentPicture item={item}/>{item.label}</li> }
  </ul>
}

// What today's park lacks for a move.
pub view Missing(items: [Equipment]) {
  <ul class="needs" aria-label="Equipment missing">
    for item in items key item {
      <li class="missing"><EquipmentPicture item={item}/>"No {item.label.lower_ascii()} here"</li>
    }
  </ul>
}

// A park's equipment, standing side by side between two trees.
pub view ParkScene(items: [Equipment]) {
  <div class="park-scene" class.crowded={items.size > 8} aria-hidden="true">
    <Icon class="tree" name={icons.tree_deciduous}/>
    for item in items key item { <EquipmentPicture item={item}/> }
    <Icon class="tree" name={icons.tree_pine}/>
  </div>
}

// A large label for the checkbox that's given as its child.
pub view EquipmentTile(item: Equipment, children: view()) {
  <label class="equipment-tile">
    children()
    <EquipmentPicture item={item}/>
    <strong>{item.label}</strong>
    <small>{item.hint}</small>
  </label>
}
