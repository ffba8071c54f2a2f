// The band across the top, with the commands that apply to the whole yearbook.
import icons { Icon }
import widgets/menus
import widgets/toasts
import ../desk
import ../example
import ../made_up
import ../yearbook { Yearbook }

pub view Cover() {
  fn start_from(fresh: Yearbook) {
    desk.start_from(fresh)
    toasts.show("Started over. Undo brings back what you had.")
  }

  fn make_up_votes() {
    var fresh = copy desk.book
    made_up.recount(edit fresh, Random.below(1 << 32))
    desk.start_from(fresh)
    toasts.show("These votes are made up. Undo brings back the ones you had.")
  }

  <header class="cover">
    <hgroup>
      <h1>"Yearbook Award Rule Builder"</h1>
      <p>"Write the rules for the class vote, and see who ends up with each title."</p>
    </hgroup>
    <div class="row commands">
      <button class="ghost" aria-label="Undo" disabled={not desk.can_undo} on.click={desk.undo()}>
        <Icon name={icons.undo_2}/><span class="wide-only">"Undo"</span>
      </button>
      <button class="ghost" aria-label="Redo" disabled={not desk.can_redo} on.click={desk.redo()}>
        <Icon name={icons.redo_2}/><span class="wide-only">"Redo"</span>
      </button>
      <menus.Menu class="ghost">
        view label() { "Start over"<Icon name={icons.chevron_down}/> }
        <menus.MenuItem on.click={start_from(example.yearbook())}>
          "With the example class"
        </menus.MenuItem>
        <menus.MenuItem on.click={start_from(Yearbook {})}>"With a blank yearbook"</menus.MenuItem>
      </menus.Menu>
      <button
        class="gold"
        disabled={desk.book.vote.students.is_empty() or desk.book.vote.titles.is_empty()}
        on.click={make_up_votes()}
      >
        <Icon name={icons.dices}/>"Make up a vote"
      </button>
    </div>
  </header>
}
