// Phrases that several screens use.
import ../../share/equipment { Equipment }

pub fn equipment_list(items: [Equipment]) -> Text {
  if items.is_empty() { "No equipment" } else { items.map(item => item.label).join(", ") }
}
