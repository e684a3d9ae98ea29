// Phrases that several screens use.
import ../../share/equipment { Equipment }

pub fn equipment_list(items: [Equipment]) -> Text {
  if items.is_empty() { "No equipment" } else { items.map(item => item.label).join(", ") }
}

pub fn setup_list(setups: [List<Equipment>]) -> Text {
  setups.map(needs => equipment_list(needs)).join("; or ")
}
