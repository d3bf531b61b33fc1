// Starting over, and keeping a family in a file.
import browser
import icons { Icon }
import uploads
import widgets/dialog
import widgets/menus
import widgets/toasts
import ../rules/example
import ../rules/family { Family }
import ../rules/family_file
import ../workspace
import ./screens

action switch_to(family: Family) {
  skip if running

  if workspace.has_own_work {
    detail = "Undo brings it back until you close or reload the page. To keep it for good, save it to a file first."
    if not await dialog.confirm(
      "Replace the family that's open?",
      detail: detail,
      accept: "Replace it",
      decline: "Keep it",
    ) {
      return
    }
  }

  screens.show(if family.models.is_empty() { :models } else { :coverage })
  workspace.replace_family(family)
}

action open_file(file: File) {
  queue if running

  family = family_file.read(await Files.read_text(file) else "") catch problem {
    toasts.show("That file wasn't opened. {problem.message}", kind: :error, duration: 10s)
    return
  }

  switch_to(family)
}

fn save_file() {
  Files.download(File([family_file.write(workspace.family)], "conformity-{workspace.today}.json"))
}

fn save_unreadable_work() {
  text = workspace.stored_text() else return
  Files.download(File([text], "conformity-unreadable-{workspace.today}.json"))
}

pub view UnreadableWork() {
  <div class="note is-failed row" role="alert">
    <p>
      "The work saved in this browser couldn't be read, so this is the example. An edit will replace it, and so will New or Open. Download it first, and then open your last saved file to go on."
    </p>
    <button on.click={save_unreadable_work()}>
      <Icon name={icons.download}/>"Download the saved work"
    </button>
  </div>
}

pub view FileControls() {
  <div class="row" style.gap="0.25rem">
    <menus.Menu class="ghost">
      view label() { <Icon name={icons.file_plus}/>"New" }
      <menus.MenuItem on.click={switch_to(Family.empty())}>"Empty family"</menus.MenuItem>
      <menus.MenuItem on.click={switch_to(example.desk_lamps(workspace.today))}>
        "Desk lamp example"
      </menus.MenuItem>
    </menus.Menu>
    <uploads.FileButton
      class="ghost"
      accept=".json"
      multiple={false}
      on.files={for file in value { open_file(file) }}
    >
      <Icon name={icons.folder_open}/>"Open"
    </uploads.FileButton>
    <button class="ghost" on.click={save_file()}>
      <Icon name={icons.download}/>"Save to file"
    </button>
  </div>
}
