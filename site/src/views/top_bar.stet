// The page's name, a tab for each tube, and what can be done to the frame.
import browser
import icons { Icon }
import widgets/menus { Menu, MenuItem }
import widgets/tabs { Tabs }
import ../frame_files
import ../rules/tube { Tube }
import ../workshop

pub view TopBar() {
  <header class="top-bar dark">
    <h1><Icon name={icons.layers}/>"Carbon Layup"</h1>
    <Tabs
      id="tubes"
      class="tube-tabs"
      aria-label="Tubes"
      items={workshop.tubes.map(it => it.id)}
      selected={workshop.tube.id}
      on.select={workshop.open_tube(value)}
    >
      view label(id) {
        "{workshop.tubes.first_where(it => it.id == id)?.title() else ""}"
      }
    </Tabs>
    <div class="actions">
      <button
        class="ghost small"
        aria-label="New tube"
        on.click={add(Tube { ..workshop.tube, name: "New tube", code: "" })}
      >
        <Icon name={icons.plus}/>
        <span class="wide-only">"New tube"</span>
      </button>
      <FrameMenu/>
    </div>
  </header>
}

view FrameMenu() {
  // A new key replaces the field, so that the same file can be chosen again.
  var files_chosen = 0

  <input
    type="file"
    id="frame-file"
    class="sr-only"
    tabindex="-1"
    aria-label="Frame file"
    accept=".json"
    key={@files_chosen}
    on.change={
      for file in event.files { frame_files.open(file) }
      @files_chosen += 1
    }
  />
  <Menu class="ghost small icon" aria-label="More">
    view label() { <Icon name={icons.ellipsis}/> }
    <MenuItem on.click={add(Tube { ..workshop.tube, name: "{workshop.tube.title()} copy" })}>
      <Icon name={icons.copy_plus}/>
      "Duplicate this tube"
    </MenuItem>
    <MenuItem disabled={workshop.tubes.size == 1} on.click={workshop.remove_open_tube()}>
      <Icon name={icons.trash}/>
      "Remove this tube"
    </MenuItem>
    <hr/>
    <MenuItem on.click={frame_files.download()}>
      <Icon name={icons.download}/>"Save frame as a file"
    </MenuItem>
    <MenuItem on.click={await choose_file()}>
      <Icon name={icons.folder_open}/>"Open a saved frame"
    </MenuItem>
    <MenuItem on.click={frame_files.restore_samples()}>
      <Icon name={icons.rotate_ccw}/>"Go back to the samples"
    </MenuItem>
  </Menu>
}

fn add(new_tube: Tube) {
  workshop.add_tube(new_tube)
  Window.focus("code")
}

fn choose_file() {
  if document.get_element_by_id("frame-file")?.as<HTMLElement>() is some(field) {
    await field.click()
  }
}
