// Phrases that several screens use.
import ../../share/equipment { Equipment }
import ../../share/shown_setups { ShownSetup }
import ../../src/visit { Standing }

pub fn equipment_list(items: [Equipment]) -> Text {
  if items.is_empty() { "No equipment" } else { items.map(item => item.label).join(", ") }
}

pub fn setup_list(setups: [ShownSetup]) -> Text {
  setups.map(setup => equipment_list(setup.needs)).join("; or ")
}

pub table standing_label(standing: Standing) -> Str {
  :ticked          => "Can do"
  :ready           => "Ready to try"
  :lacks_equipment => "Needs equipment"
  :lacks_lead_ups  => "Lead-ups first"
}
