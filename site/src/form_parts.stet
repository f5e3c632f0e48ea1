// The fields that several forms share.
import editing { Draft }
import ../../share/years { Years }
import ./layout { Field }

pub view YearsFields(edit span: Draft<Years>) {
  <div class="field-pair">
    <Field label="From year" value={edit @span.first} inputmode="numeric" required/>
    <Field label="To year" value={edit @span.last} inputmode="numeric" required/>
  </div>
}
