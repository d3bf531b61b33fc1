import page
import ./editor { Editor }

const sample = "Model, Description, Power supply, Housing\nA-500, Floor lamp, PS-18, Steel"

pub view PasteForm() {
  var text = ""
  var id_prefix = page.uuid()

  <Editor title="Paste from a spreadsheet" change={:paste_models(@text, @id_prefix)}>
    <p class="muted">
      "Copy a table with its headings: the models in the first column, and then a column for each component. Repeat a heading for a second source. A model that's already here is updated."
    </p>
    <textarea
      aria-label="Cells"
      value={edit @text}
      placeholder={sample}
      style.min-height="10rem"
      style.max-height="50vh"
    ></textarea>
  </Editor>
}
