// The band across the top, with the commands that apply to the whole yearbook.
import icons { Icon }
import widgets/dialog
import widgets/menus
import widgets/toasts
import ../desk
import ../example
import ../made_up
import ../rules/vote { Title }
import ../yearbook { Yearbook }

// The titles as they stood after the latest made-up vote.
var made_up_titles = List<Title>()

// Undo doesn't outlast the page, so the committee is asked before its own work is saved over.
fn may_replace(question: Str) -> Bool {
  await dialog.confirm(
    question,
    detail: "Undo can bring that back, but not once this page is reloaded or closed.",
    accept: "Replace",
    is_destructive: true,
  )
}

action start_from(fresh: Yearbook) {
  skip if running

  is_own = desk.book != example.yearbook() and desk.book != Yearbook {}
  if is_own and not await may_replace("Replace the class, the votes and the rulebook?") { return }
  desk.start_from(fresh)
  toasts.show("Started over. Undo brings back what you had.")
}

action make_up_votes() {
  skip if running

  titles = desk.book.vote.titles
  has_own_votes = titles.any(title => title.total() > 0)
    and titles != example.yearbook().vote.titles
    and titles != @made_up_titles
  is_own = has_own_votes or not desk.book.rulings.is_empty()
  if is_own and not await may_replace("Replace your votes and rulings with a made-up vote?") {
    return
  }

  var fresh = copy desk.book
  made_up.recount(edit fresh, Random.below(1 << 32))
  desk.start_from(fresh)
  @made_up_titles = fresh.vote.titles
  toasts.show("These votes are made up. Undo brings back the ones you had.")
}

pub view Cover() {
  <header class="cover">
    <hgroup>
      <h1>"Yearbook Award Rule Builder"</h1>
      <p>"Write the rules for the class vote, and see who ends up with each title."</p>
    </hgroup>
    <div class="row commands">
      <button class="ghost" aria-label="Undo" disabled={not desk.can_undo} on.click={desk.undo()}>
        <Icon name={icons.undo_2}/><span class="wide-only">"Undo"</span>
      </button>
      <button class="ghost" aria-label="Redo" disabled={not desk.can_redo} on.click={desk.redo()}>
        <Icon name={icons.redo_2}/><span class="wide-only">"Redo"</span>
      </button>
      <menus.Menu class="ghost">
        view label() { "Start over"<Icon name={icons.chevron_down}/> }
        <menus.MenuItem on.click={start_from(example.yearbook())}>
          "With the example class"
        </menus.MenuItem>
        <menus.MenuItem on.click={start_from(Yearbook {})}>"With a blank yearbook"</menus.MenuItem>
      </menus.Menu>
      <button
        class="gold"
        disabled={desk.book.vote.students.is_empty() or desk.book.vote.titles.is_empty()}
        on.click={make_up_votes()}
      >
        <Icon name={icons.dices}/>"Make up a vote"
      </button>
    </div>
  </header>
}
