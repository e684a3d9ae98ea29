// Phrases that several screens use.
import ../../share/equipment { Equipment }
import ../../share/shown_setups { ShownSetup }

pub fn equipment_list(items: [Equipment]) -> Text {
  if items.is_empty() { "No equipment" } else { items.map(item => item.label).join(", ") }
}

pub fn setup_list(setups: [ShownSetup]) -> Text {
  setups.map(setup => equipment_list(setup.needs)).join("; or ")
}
