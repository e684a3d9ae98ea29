// The fields in which a coach picks moves or equipment by name. What Enter does depends on what
// she has typed, and on whether the list has an entry highlighted:
//
//   Typed         The list highlights at first     If it's closed, or highlights none
//   nothing       no entry that could be added     nothing happens, and no form is sent
//   a whole name  that one, even if it's taken     that one is picked
//   other text    the first entry that matches     the text stays, and stops any form
//
// The list picks what it highlights, which the arrows can change. `EnterWithNoEntry` does the rest.
import widgets/combobox { Option }
import ../../src/outlook { ShownMove }
import ./typed_name { Typed }

// This only hears the keys that the list inside it doesn't use.
view EnterWithNoEntry(typed: Typed, on.pick: Option, children: view()) {
  <div
    on.keydown={
      if event.key != "Enter" or not event.in_text_field { return }
      match typed {
        :nothing => event.prevent_default()
        :whole_name(entry) => {
          event.prevent_default()
          on.pick(entry)
        }
        :other_text => {}
      }
    }
  >
    children()
  </div>
}

pub fn entries_for(moves: [ShownMove]) -> List<Option> {
  moves.map(move => Option { value: move.id, label: move.name })
}

// `taken` has the values of the entries that aren't on offer. One of those can still be picked by
// its whole name. The caller clears `text` once it has acted on a pick.
pub view PickOne(entries: [Option], taken: [Text], edit text: Text, label: Str, on.pick: Option) {
  live typed = typed_name.reading(entries, @text)

  <EnterWithNoEntry typed={@typed} on.pick={on.pick(value)}>
    <combobox.Combobox
      aria-label={label}
      placeholder="{label}…"
      mode={if @typed is :nothing { :suggest } else { :auto_highlight }}
      text={@text}
      options={typed_name.offered(entries, taken, @text)}
      on.input={@text = value}
      on.pick={on.pick(value)}
    >
      view row(entry) { {entry.label} }
    </combobox.Combobox>
  </EnterWithNoEntry>
}

// An open MultiSelect always highlights its first entry, and never lists one that's chosen. So
// where Enter mustn't add anything, this stand-in goes first, drawn as a remark. Its label is what
// a screen reader says was added.
const remark_entry = Option { value: "", label: "nothing" }

// With nothing typed, a click or typing opens the list at the remark, but an arrow opens it at a
// real entry, since she means to move to one. A MultiSelect doesn't say whether its list is open,
// so this has to be told of each thing that opens or closes it, apart from the arrows.
helper list_watcher() {
  pub var was_opened_without_arrow = false

  pub fn opened() { @was_opened_without_arrow = true }
  pub fn closed() { @was_opened_without_arrow = false }
}

// A form's field. `row` draws an entry in the list, and `chip` one that's chosen. While there's
// text that she hasn't picked, `if_unpicked` stops the form, or a misspelled name would be left
// out.
pub view PickSeveral(
  entries: [Option],
  chosen: [Option],
  name: HtmlName? = none,
  no_options: Str,
  if_unpicked: Str,
  on.change: List<Option>,
  row: view(Option),
  chip: view(Option),
  ...combobox.MultiSelect,
) {
  // A MultiSelect keeps its own text, of which this is a copy. The only way to clear that from
  // outside is to draw a new one, which a new key does.
  var text = ""
  var times_cleared = 0

  live list = list_watcher()
  live typed = typed_name.reading(entries, @text)
  live taken = chosen.map(entry => entry.value)
  live offered = typed_name.offered(entries, @taken, @text)
  live problem = if @text.is_blank() { none } else { some(if_unpicked) }
  live remark: Text? = match @typed {
    :whole_name(entry) if @taken.has(entry.value) => "{entry.label} is already chosen"
    :nothing if @list.was_opened_without_arrow and not @offered.is_empty() =>
      "Type a name, or pick one"
    else => none
  }

  fn choose_and_clear(entry: Option) {
    if not @taken.has(entry.value) { on.change(chosen + [entry]) }
    @text = ""
    @times_cleared += 1
  }

  <EnterWithNoEntry typed={@typed} on.pick={choose_and_clear(value)}>
    <combobox.MultiSelect
      key={@times_cleared}
      autofocus={@times_cleared > 0}
      name={name}
      no_options={no_options}
      chosen={chosen}
      options={if @remark is none { @offered } else { [remark_entry] + @offered }}
      form-problem={if name is none { @problem } else { none }}
      on.click={@list.opened()}
      on.keydown.escape={@list.closed()}
      on.blur={@list.closed()}
      on.search={
        @text = value
        @list.opened()
      }
      on.change={
        if value.size > chosen.size { @list.closed() }
        if not value.has(remark_entry) { on.change(value) }
      }
      ...
    >
      view row(entry) {
        if entry == remark_entry {
          <span class="muted">{@remark else ""}</span>
        } else {
          row(entry)
        }
      }
      view chip(entry) { chip(entry) }
    </combobox.MultiSelect>
  </EnterWithNoEntry>
  // A form only heeds a problem on one of its own fields. The text box is one if it's given a
  // draft's `form-part`. But a MultiSelect keeps a `name` from its text box, so this stands in.
  if name is some(field) and @problem is not none {
    <input type="hidden" name={field} form-problem={@problem}/>
  }
}
