import ../rules/family { Details }
import ./editor { Editor }

pub view DetailsForm(start: Details) {
  var draft = start

  <Editor title="Declaration details" change={:save_details(@draft)}>
    <div class="fields">
      <label>"Product" <input value={edit @draft.product}/></label>
      <label>"Declaration number" <input value={edit @draft.number}/></label>
    </div>
    <label>"Manufacturer" <input value={edit @draft.manufacturer}/></label>
    <label>"Address" <textarea value={edit @draft.address}></textarea></label>
    <label>
      "Legislation"
      <textarea value={edit @draft.legislation} placeholder="One act on each line"></textarea>
    </label>
    <div class="fields">
      <label>"Signatory and role" <input value={edit @draft.signatory}/></label>
      <label>"Place of issue" <input value={edit @draft.place}/></label>
    </div>
  </Editor>
}
