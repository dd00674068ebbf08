// The reports. Each tab also chooses what the plan draws.
import widgets/tabs
import ./arrivals_report { ArrivalsReport }
import ./oil_report { OilReport }
import ./sources_report { SourcesReport }
import ./sweep_report { SweepReport }

pub table Topic | title: Str | caption: Str {
  arrivals      | "Arrivals" | "Dots are water markers. Brown is unswept oil."
  sources       | "Sources"  | "Lines are paths of produced markers. Bold ones came first."
  sweep         | "Sweep"    | "Each band is two years' sweep. Stripes are never swept."
  oil           | "Oil"      | "Color is ground that water has swept. Brown is unswept."
}

pub var topic = Topic.arrivals

pub view Report() {
  <aside class="report" aria-label="Reports">
    <tabs.Tabs
      id="topics"
      aria-label="Topics"
      items={Topic.all}
      selected={@topic}
      on.select={@topic = value}
    >
      view label(it) { {it.title} }
    </tabs.Tabs>
    <tabs.Panel id="topics">
      match @topic {
        :arrivals => <ArrivalsReport/>
        :sources => <SourcesReport/>
        :sweep => <SweepReport/>
        :oil => <OilReport/>
      }
    </tabs.Panel>
  </aside>
}
