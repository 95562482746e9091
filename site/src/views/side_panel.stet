// The panel beside the pictures, which has the settings or the count.
import widgets/tabs

import ../state/studio
import ./count_tab { CountTab }
import ./inspector { Inspector }

table Side | label: Str {
  settings | "Settings"
  count    | "Count"
}

pub view SidePanel() {
  var side = Side.settings

  task show_selection {
    restart on studio.selected

    if studio.selected is not none { @side = :settings }
  }

  // The selection is let go, so that picking the same thing again brings its settings back.
  fn turn_to(chosen: Side) {
    studio.select(none)
    @side = chosen
  }

  <aside class="panel">
    <tabs.Tabs
      id="side"
      class="on-screen"
      aria-label="Side panel"
      items={Side.all}
      selected={@side}
      on.select={turn_to(value)}
    >
      view label(tab) { {tab.label} }
    </tabs.Tabs>
    <tabs.Panel id="side">
      match @side {
        :settings => <Inspector/>
        :count => <CountTab/>
      }
    </tabs.Panel>
  </aside>
}
