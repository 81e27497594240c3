// The panels beside the drawing, one at a time.
import widgets/tabs
import ../editor { Panel }
import ./end_panel { EndPanel }
import ./obstacles_panel { ObstaclesPanel }
import ./relay_panel { RelayPanel }
import ./site_panel { SitePanel }

const panels: List<Panel> = [:site, :obstacles, :end(:office), :relay, :end(:bar)]

table title(panel: Panel) -> Str {
  :site         => "Site"
  :obstacles    => "Obstacles"
  :end(:office) => "Office"
  :relay        => "Relay"
  :end(:bar)    => "Bar"
}

pub view Sidebar() {
  <aside class="sidebar sheet" aria-label="The plan">
    <tabs.Tabs
      id="panels"
      aria-label="Parts of the plan"
      items={panels}
      selected={editor.panel}
      on.select={editor.show_panel(value)}
    >
      view label(panel) { {title(panel)} }
    </tabs.Tabs>
    <tabs.Panel id="panels" class="fields">
      match editor.panel {
        :site => <SitePanel/>
        :obstacles => <ObstaclesPanel/>
        :end(side) => <EndPanel key={side} side={side}/>
        :relay => <RelayPanel/>
      }
    </tabs.Panel>
  </aside>
}
