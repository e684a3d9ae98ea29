// A form's field for choosing several moves, or several kinds of equipment, by their names.
import widgets/combobox { Option }
import ./typed_name

// `typed` follows the field's text. `label` draws an entry, in the list and on its chip.
pub view PickSeveral(
  entries: [Option],
  chosen: [Option],
  edit typed: Text,
  name: HtmlName? = none,
  no_options: Str,
  on.change: List<Option>,
  label: view(Option),
  ...combobox.MultiSelect
) {
  // A MultiSelect keeps its own text, so that's cleared by drawing a new one.
  var times_cleared = 0
  live taken = chosen.map(entry => entry.value)
  live named = typed_name.whole(entries, @typed)
  live offered = typed_name.offered(entries, @taken, @typed)

  // A MultiSelect leaves out what's chosen, and its Enter always picks the first entry. So where
  // Enter mustn't add anything, the list begins with a remark, which stands for nothing.
  live remark: Option? = if @named is some(entry) and @taken.has(entry.value) {
    Option { value: "", label: "{entry.label} (already chosen)" }
  } else {
    none
  }

  // This hears only the keys that the list doesn't use, such as Enter while it's closed.
  <div
    on.keydown={
      if event.key == "Enter" and event.in_text_field and @named is some(entry) {
        event.prevent_default()
        if not @taken.has(entry.value) { on.change(chosen + [entry]) }
        @typed = ""
        @times_cleared += 1
      }
    }
  >
    <combobox.MultiSelect
      key={@times_cleared}
      autofocus={@times_cleared > 0}
      name={name}
      no_options={no_options}
      chosen={chosen}
      options={if @remark is some(first) { [first] + @offered } else { @offered }}
      on.search={@typed = value}
      on.change={if not value.any(entry => entry.value == "") { on.change(value) }}
      ...
    >
      view row(entry) {
        if entry == @remark { <span class="muted">{entry.label}</span> } else { label(entry) }
      }
      view chip(entry) { label(entry) }
    </combobox.MultiSelect>
  </div>
}
