// Starting a sheet, keeping it in a file, tidying it and printing it.
import browser
import icons { Icon }
import json
import uploads
import widgets/dialog
import widgets/menus { Menu, MenuItem }
import ../drawing/arranging
import ../rules/sample
import ../rules/sheet { Sheet }
import ../state/desk
import ./removed_rowers { RemovedRowers }

var is_opening = false
var is_listing_removed = false

pub view SheetMenu() {
  <Menu class="ghost small">
    view label() { "Sheet" <Icon name={icons.chevron_down}/> }
    <MenuItem on.click={start_over(Sheet(), "a blank sheet")}>"Start a blank sheet"</MenuItem>
    <MenuItem on.click={start_over(sample.squad(), "the sample squad")}>
      "Load the sample squad"
    </MenuItem>
    <MenuItem on.click={@is_opening = true}>"Open a file…"</MenuItem>
    <MenuItem on.click={download()}>"Save to a file"</MenuItem>
    <MenuItem on.click={@is_listing_removed = true}>"Removed rowers…"</MenuItem>
    <MenuItem on.click={desk.change(it => arranging.arrange(edit it))}>"Arrange boxes"</MenuItem>
    <MenuItem on.click={Window.print()}>"Print"</MenuItem>
  </Menu>
  if @is_opening { <OpenFile/> }
  if @is_listing_removed { <RemovedRowers on.close={@is_listing_removed = false}/> }
}

view OpenFile() {
  var is_refused = false

  action open(file: File) {
    restart if running

    text = await Files.read_text(file)
    if json.try_decode<Sheet>(text else "") is some(opened) {
      start_over(opened, "the sheet in that file")
      @is_opening = false
    } else {
      @is_refused = true
    }
  }

  <dialog.Dialog aria-label="Open a file" on.close={@is_opening = false}>
    <div class="stack">
      <h2>"Open a file"</h2>
      <uploads.DropZone class="empty" on.files={for file in value { open(file) }}>
        <p>"Drop a sheet that was saved from this page."</p>
        <uploads.FileButton accept=".json" on.files={for file in value { open(file) }}>
          "Choose a file"
        </uploads.FileButton>
      </uploads.DropZone>
      if @is_refused {
        <p class="danger" role="alert">"That file isn't a sheet, or it's damaged."</p>
      }
      <div class="buttons"><button on.click={@is_opening = false}>"Cancel"</button></div>
    </div>
  </dialog.Dialog>
}

// Undo doesn't outlast a reload, so this asks before it replaces a month of the coach's own work.
action start_over(next: Sheet, description: Text) {
  skip if running

  has_anyone = not desk.current.rowers.is_empty() or not desk.current.removed.is_empty()
  if has_anyone and desk.current != sample.squad() {
    detail = "Undo can bring this one back until you reload or close the page. To keep it, save it to a file first."
    if not await dialog.confirm(
      "Replace this sheet with {description}?",
      detail: detail,
      accept: "Replace",
    ) {
      return
    }
  }

  desk.open(next)
}

fn download() {
  Files.download(File([json.encode(desk.current)], "seat-race-map.json"))
}
