import icons { Icon }
import json
import uploads
import widgets/menus
import widgets/toasts
import ../examples { Example, blank_sheet }
import ../garage
import ../printing
import ../sheet { Sheet }
import ./replace_bus

pub view Toolbar() {
  <div class="row toolbar">
    <IconButton label="Undo" disabled={not garage.can_undo} on.click={garage.undo()}>
      <Icon name={icons.undo_2}/>
    </IconButton>
    <IconButton label="Redo" disabled={not garage.can_redo} on.click={garage.redo()}>
      <Icon name={icons.redo_2}/>
    </IconButton>
    <uploads.FileButton
      class="ghost icon"
      aria-label="Open a bus file"
      data-tip="Open a bus file"
      accept=".json"
      multiple={false}
      on.files={for file in value { open_file(file) }}
    >
      <Icon name={icons.folder_open}/>
    </uploads.FileButton>
    <IconButton label="Save this bus to a file" on.click={garage.save_file()}>
      <Icon name={icons.save}/>
    </IconButton>
    <IconButton label="Print" on.click={printing.print()}><Icon name={icons.printer}/></IconButton>
    <menus.Menu class="new-bus">
      view label() { <Icon name={icons.bus}/>"New bus" }
      <menus.MenuItem on.click={replace_bus.switch_to(blank_sheet(), "Started a new bus.")}>
        "Start with no jobs"
      </menus.MenuItem>
      for example in Example.all {
        <menus.MenuItem on.click={replace_bus.switch_to(example.sheet(), "Opened an example.")}>
          "Example: {example.label}"
        </menus.MenuItem>
      }
    </menus.Menu>
  </div>
}

view IconButton(label: Str, children: view(), ...button) {
  <button class="ghost icon" aria-label={label} data-tip={label} ...>children()</button>
}

action open_file(file: File) {
  queue if running

  text = (await Files.read_text(file)) else ""

  // A name that isn't known may be a misspelled limit, which mustn't be dropped.
  sheet = json.decode_strict<Sheet>(text) catch _ {
    toasts.show(
      "{Files.name(file)} isn't a bus file from this page, so nothing has changed.",
      kind: :error,
    )
    return
  }

  replace_bus.switch_to(sheet, "Opened {Files.name(file)}.")
}
