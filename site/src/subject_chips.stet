// A field for several subjects, and the buttons of a form that has one.
import widgets/combobox { Option }
import ../../src/catalog
import ./form_parts { FormButtons }
import ./subject_suggestions { suggestions }

// A press leaves the focus where it is. Otherwise a subject in its field would become a chip, which
// can need another row, and the button would move from under the pointer.
pub view ChipFormButtons(accept: Str, on.cancel) {
  <FormButtons accept={accept} on.cancel={on.cancel()} on.mousedown={event.prevent_default()}/>
}

fn as_option(name: Str) -> Option { Option { value: name, label: name } }

// Enter picks the first option, so that has to be what was typed, or "Mill" would become "Mill
// Lane".
fn subject_options(known: [Text], typed: Str) -> List<Option> {
  var names = suggestions(known, typed).filter(name => name != typed)
  if not typed.is_empty() { names.insert(0, typed) }
  names.map(name => as_option(name))
}

// MultiSelect's `allows_custom` would cut "4, Mill Lane" in two at the comma. The caller edits the
// draft, since each form's list has limits of its own, and so a type of its own.
pub view SubjectsField(
  label: Str,
  hint: Str,
  names: [Text],
  on.add: Text,
  on.remove: Text,
  ...combobox.MultiSelect,
) {
  var typed = ""
  var unfinished: Text? = none  // The one of `names` that's still in the field, and has no chip.
  var restarts = 0
  live known = Server.catalog.known_subjects()
  live chips = names.map(it => as_option(it)).filter(it => it.value != @unfinished)

  // A subject that's left in the field counts too. It joins the draft as it's typed, since a form
  // can't be sent by a click that changes its draft on leaving a field.
  fn follow_typing(finished: [Option]) {
    name = Text(@typed.trim())
    is_new = not name.is_blank() and not finished.any(it => it.value == name)
    if @unfinished is some(earlier) { on.remove(earlier) }
    @unfinished = if is_new { name } else { none }
    if is_new { on.add(name) }
  }

  fn choose(chosen: [Option]) {
    for name in names { on.remove(name) }
    for option in chosen { on.add(option.value) }
    @unfinished = none
    follow_typing(chosen)
  }

  // A new key is what empties the field.
  fn finish_typing() {
    if @typed.is_blank() { return }
    @unfinished = none
    @typed = ""
    @restarts += 1
  }

  <div class="stack tight">
    <label for="subjects">{label}</label>
    // A press on a chip leaves the focus in the field too, or the new key would lose its click.
    <div on.mousedown={event.prevent_default()}>
      <combobox.MultiSelect
        id="subjects"
        key={@restarts}
        no_options=""
        chosen={@chips}
        options={subject_options(@known else [], @typed.trim())}
        on.search={
          @typed = value
          follow_typing(@chips)
        }
        on.change={choose(value)}
        on.mousedown={event.stop_propagation()}
        on.blur={finish_typing()}
        on.keydown.enter={if not @typed.is_blank() { event.prevent_default() }}
        ...
      />
    </div>
    <small class="muted">"Press Enter after each. {hint}"</small>
  </div>
}
