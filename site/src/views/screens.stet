// The tabs beside the rulebook.
import widgets/tabs
import ../desk
import ../notices
import ./handovers { Handovers }
import ./roster { Roster }
import ./rulebook { RulebookEditor }
import ./steady
import ./tallies { Tallies }
import ./ties { Rulings, Ties }
import ./winners { Winners }

pub table Screen | label: Str {
  winners        | "Winners"
  rulebook       | "Rules"
  handovers      | "Handovers"
  tallies        | "Tallies"
  roster         | "Class"
}

// A narrow window has no room for the rulebook at the side, so there it's one of the tabs.
const narrow = "(max-width: 62rem)"

pub var is_narrow = Window.matches_media(narrow)
var chosen = Screen.winners

live available = Screen.all.filter(tab => @is_narrow or tab != :rulebook)
live screen = if @available.has(@chosen) { @chosen } else { :winners }

task follow_width {
  loop {
    await Window.wait_for(["resize"])
    @is_narrow = Window.matches_media(narrow)
  }
}

fn show(tab: Screen) {
  @chosen = tab
  steady.release_scroll()
}

pub fn show_tally(title: Int) {
  tallies.choose(title)
  show(:tallies)
  Window.focus("results")
}

pub view Screens() {
  live tie_count = desk.outcome.awards.ties.size
  live handover_count = desk.outcome.handovers.size

  <section id="results" tabindex="-1" class="sheet results" aria-label="Results">
    <tabs.Tabs
      id="screens"
      aria-label="Results"
      items={@available}
      selected={@screen}
      on.select={show(value)}
    >
      view label(tab) {
        <span data-screen={tab.name}>{tab.label}</span>
        if tab == :winners and @tie_count > 0 {
          " " <span class="badge warning">{@tie_count.with_noun("tie", "ties")}</span>
        }
        if tab == :handovers { " " <span class="badge wide-only">"{@handover_count}"</span> }
      }
    </tabs.Tabs>
    <tabs.Panel id="screens">
      if @screen is :winners | :handovers | :tallies {
        for notice in notices.all(desk.book.vote) {
          <p class="alert danger notice" role="alert">{notice}</p>
        }
      }
      if @screen is :winners | :handovers { <h1 class="printed">{@screen.label}</h1> }
      match @screen {
        :winners => { <Ties/><Winners/><Rulings/> }
        :rulebook => <RulebookEditor/>
        :handovers => <Handovers/>
        :tallies => <Tallies/>
        :roster => <Roster/>
      }
    </tabs.Panel>
  </section>
}
