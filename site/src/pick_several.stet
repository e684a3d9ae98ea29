// A form's field for choosing several moves, or several kinds of equipment, by their names.
import widgets/combobox { Option }
import ./typed_name

// A MultiSelect's Enter picks the first entry, and that's never one that's chosen. So where Enter
// mustn't add anything, this goes first, drawn as a remark. A screen reader says "Added: nothing".
const nothing = Option { value: "", label: "nothing" }

// `typed` follows the field's text. `row` draws an entry in the list, and `chip` one that's chosen.
pub view PickSeveral(
  entries: [Option],
  chosen: [Option],
  edit typed: Text,
  name: HtmlName? = none,
  no_options: Str,
  on.change: List<Option>,
  row: view(Option),
  chip: view(Option),
  ...combobox.MultiSelect,
) {
  // A MultiSelect keeps its own text, so that's cleared by drawing a new one.
  var times_cleared = 0

  // An arrow that opens the list moves her to an entry, but a click or typing doesn't.
  var is_open_without_arrow = false

  live taken = chosen.map(entry => entry.value)
  live named = typed_name.whole(entries, @typed)
  live offered = typed_name.offered(entries, @taken, @typed)
  live is_untyped = typed_name.is_nothing(entries, @typed)
  live remark: Text? = if @named is some(entry) and @taken.has(entry.value) {
    "{entry.label} is already chosen"
  } else if @is_untyped and @is_open_without_arrow and not @offered.is_empty() {
    "Type a name, or pick one"
  } else {
    none
  }

  // This hears only the keys that the list doesn't use, such as Enter while it's closed.
  <div
    on.keydown={
      if event.key != "Enter" or not event.in_text_field { return }
      if @is_untyped { event.prevent_default() }
      if @named is some(entry) {
        event.prevent_default()
        if not @taken.has(entry.value) { on.change(chosen + [entry]) }
        @typed = ""
        @times_cleared += 1
      }
    }
  >
    <combobox.MultiSelect
      key={@times_cleared}
      autofocus={@times_cleared > 0}
      name={name}
      no_options={no_options}
      chosen={chosen}
      options={if @remark is none { @offered } else { [nothing] + @offered }}
      on.click={@is_open_without_arrow = true}
      on.keydown.escape={@is_open_without_arrow = false}
      on.blur={@is_open_without_arrow = false}
      on.search={
        @typed = value
        @is_open_without_arrow = true
      }
      on.change={
        if value.size > chosen.size { @is_open_without_arrow = false }  // A pick closes the list.
        if not value.has(nothing) { on.change(value) }
      }
      ...
    >
      view row(entry) {
        if entry == nothing { <span class="muted">{@remark else ""}</span> } else { row(entry) }
      }
      view chip(entry) { chip(entry) }
    </combobox.MultiSelect>
  </div>
}
