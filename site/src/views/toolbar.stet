// The bar along the top of the page.
import icons { Icon }
import uploads
import widgets/menus
import widgets/shortcuts

import ../plan/examples { Example }
import ../state/editing
import ../state/files
import ../state/keys
import ../state/replaced
import ../state/shoot
import ../state/studio

pub view Toolbar(on.sheet) {
  <header class="toolbar">
    <h1><Icon name={icons.aperture}/>"Long Exposure Portrait Planner"</h1>
    <div class="row on-screen">
      <button
        class="icon ghost"
        aria-label="Undo"
        data-tip="Undo"
        disabled={not studio.can_undo}
        on.click={studio.step_back()}
      >
        <Icon name={icons.undo_2}/>
      </button>
      <button
        class="icon ghost"
        aria-label="Redo"
        data-tip="Redo"
        disabled={not studio.can_redo}
        on.click={studio.step_forward()}
      >
        <Icon name={icons.redo_2}/>
      </button>
      <menus.Popover
        class="icon ghost wide-only"
        aria-label="Shortcuts"
        popup_label="Keyboard shortcuts"
      >
        view label() { <Icon name={icons.keyboard}/> }
        <shortcuts.Sheet commands={keys.commands}/>
      </menus.Popover>
      <StartMenu/>
      <FileButtons/>
      <div class="for-the-shoot">
        <button on.click={on.sheet()}><Icon name={icons.clipboard_list}/>"Shoot sheet"</button>
        <button on.click={shoot.start()}>
          <Icon name={icons.megaphone}/>"Call the shoot"
        </button>
      </div>
    </div>
  </header>
}

view StartMenu() {
  <menus.Menu class="ghost">
    view label() { "Start from" <Icon name={icons.chevron_down}/> }
    for example in Example.all {
      <menus.MenuItem on.click={editing.open_plan(example.plan())}>{example.label}</menus.MenuItem>
    }
    if not replaced.plans.is_empty() { <hr/> }
    for i, plan in replaced.plans key i {
      <menus.MenuItem on.click={editing.open_plan(plan)}>
        <span class="plan-title">{plan.label()}</span>
      </menus.MenuItem>
    }
  </menus.Menu>
}

view FileButtons() {
  <uploads.FileButton
    class="ghost"
    accept=".json"
    multiple={false}
    on.files={for file in value { files.open_plan(file) }}
  >
    "Open"
  </uploads.FileButton>
  <menus.Menu class="ghost">
    view label() { "Save" <Icon name={icons.chevron_down}/> }
    <menus.MenuItem on.click={files.save_photograph(studio.plan)}>
      "The finished photograph"
    </menus.MenuItem>
    <menus.MenuItem on.click={files.save_plan()}>"The plan, to open later"</menus.MenuItem>
  </menus.Menu>
}
