// The tabs beside the rulebook.
import widgets/tabs
import ../desk
import ./handovers { Handovers }
import ./roster { Roster }
import ./tallies { Tallies }
import ./ties { Rulings, Ties }
import ./winners { Winners }

pub table Screen | label: Str {
  winners        | "Winners"
  handovers      | "Handovers"
  tallies        | "Tallies"
  roster         | "Class"
}

var screen = Screen.winners

pub fn show_tally(title: Int) {
  tallies.choose(title)
  @screen = :tallies
  Window.focus("results")
}

pub view Screens() {
  live tie_count = desk.outcome.awards.ties.size
  live handover_count = desk.outcome.handovers().size

  <section id="results" tabindex="-1" class="sheet results" aria-label="Results">
    <tabs.Tabs
      id="screens"
      aria-label="Results"
      items={Screen.all}
      selected={@screen}
      on.select={@screen = value}
    >
      view label(tab) {
        <span data-screen={tab.name}>{tab.label}</span>
        if tab == :winners and @tie_count > 0 {
          " " <span class="badge warning">{@tie_count.with_noun("tie", "ties")}</span>
        }
        if tab == :handovers { " " <span class="badge">"{@handover_count}"</span> }
      }
    </tabs.Tabs>
    <tabs.Panel id="screens">
      match @screen {
        :winners => { <Ties/><Winners/><Rulings/> }
        :handovers => <Handovers/>
        :tallies => <Tallies/>
        :roster => <Roster/>
      }
    </tabs.Panel>
  </section>
}
