// The panel in which the numbers are entered.
import widgets/tabs
import ./cabinets { Cabinets }
import ./rigging { Rigging }
import ./venue { Venue }

table Topic | label: Str {
  cabinets  | "Cabinets"
  rigging   | "Rigging"
  venue     | "Field"
}

pub view Settings() {
  var topic = Topic.cabinets

  <section class="panel settings">
    <tabs.Tabs
      id="settings"
      aria-label="Settings"
      items={Topic.all}
      selected={@topic}
      on.select={@topic = value}
    >
      view label(tab) { {tab.label} }
    </tabs.Tabs>
    <tabs.Panel id="settings">
      match @topic {
        :cabinets => <Cabinets/>
        :rigging => <Rigging/>
        :venue => <Venue/>
      }
    </tabs.Panel>
  </section>
}
