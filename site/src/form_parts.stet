// The fields that several forms share.
import editing { Draft }
import ../../share/years { Years }

// An input and its label. If what's typed is refused, Stet puts the reason after the label, inside
// the div.
pub view Field(label: Str, ...input) {<div><label>{label} <input .../></label></div>}

pub view LongField(label: Str, ...textarea) {
  <div><label>{label} <textarea ...></textarea></label></div>
}

pub view YearsFields(edit span: Draft<Years>) {
  <div class="field-pair">
    <Field label="From year" value={edit @span.first} inputmode="numeric" required/>
    <Field label="To year" value={edit @span.last} inputmode="numeric" required/>
  </div>
}
