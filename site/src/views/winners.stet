// The yearbook's page of superlatives, with a portrait for each title.
import icons { Icon }
import widgets/toasts
import ../desk
import ../layout
import ../minutes
import ../naming
import ../results { Results }
import ../rules/vote { Title }
import ./parts { MadeUpMark, hue_of }
import ./portrait { Portrait, Silhouette }
import ./screens

// A report may name several titles, so it stays longer than other toasts.
const time_to_read = 10s

action copy_minutes() {
  skip if running

  if await Clipboard.write(minutes.write(desk.outcome)) {
    toasts.show("Copied the winners, the rulebook and every handover.", kind: :success)
  } else {
    toasts.show("This browser wouldn’t copy the minutes.", kind: :error)
  }
}

action copy_for_layout() {
  skip if running

  // These are read before the wait, so that they're about the list that was copied.
  report = layout.report(desk.outcome)
  is_final = desk.outcome.awards.ties.is_empty()
  list = layout.write(desk.outcome) else {
    toasts.show(report, kind: :warning, duration: time_to_read)
    return
  }

  if await Clipboard.write(list) {
    toasts.show(report, kind: if is_final { :success } else { :warning }, duration: time_to_read)
  } else {
    toasts.show("This browser wouldn’t copy the winners.", kind: :error)
  }
}

pub view Winners() {
  if desk.book.vote.titles.is_empty() {
    <p class="empty">
      "There are no titles yet. Add students in the Class tab, and titles and votes in the Tallies tab."
    </p>
  } else {
    <header>
      <p class="standing-line" role="status">
        <span>"{desk.outcome.summary()}."</span>
        if not desk.moved.is_empty() {
          " " <mark>"Your last change moved {desk.moved.size.with_noun("title", "titles")}."</mark>
        }
      </p>
      <div class="commands">
        <button class="ghost small" on.click={copy_minutes()}>
          <Icon name={icons.clipboard_list}/>"Copy the minutes"
        </button>
        <button class="ghost small" on.click={copy_for_layout()}>
          <Icon name={icons.sheet}/>"Copy for layout"
        </button>
        <button class="ghost small" on.click={Window.print()}>
          <Icon name={icons.printer}/>"Print"
        </button>
      </div>
    </header>
    <ul class="spread">
      for title in desk.book.vote.titles { <Award title={title}/> }
    </ul>
  }
}

view Award(title: Title) {
  live fate = desk.outcome.fate(title.id)
  live students = @fate.students()
    .map(id => desk.book.vote.student(id))
    .sorted_by(student => naming.identity_key(student.name))

  <li class="award" class.vacant={@students.is_empty()} style.--hue={hue_of(title.id)}>
    <div class="photo">
      // Any more faces than this wouldn't fit in the frame.
      for student in @students[..min(3, @students.size)] { <Portrait look={student.look}/> }
      if @students.is_empty() { <Silhouette/> }
      match @fate {
        :won(_) | :empty => {}
        :won_for_now(_) => <span class="stamp">"Could change"</span>
        :tied(_) => <span class="stamp urgent">"Tied"</span>
        :undecided(_) => <span class="stamp urgent">"Needs a ruling"</span>
      }
    </div>
    <h3>
      <button
        class="plain"
        data-tip="See the votes, and what happened"
        on.click={screens.show_tally(title.id)}
      >
        {title.name}
      </button>
    </h3>
    <p class="name">
      if @students.is_empty() { "Left empty" } else { {desk.outcome.holders(title.id)} }
    </p>
    <p class="caption">{desk.outcome.caption(title.id)}</p>
    if title.is_made_up { <p class="made-up"><MadeUpMark/></p> }
    if desk.moved.has(title.id) and desk.previous is some(before) {
      <p class="was"><mark>{past_of(before, title.id)}</mark></p>
    }
  </li>
}

fn past_of(before: Results, title: Int) -> Text {
  match before.fate(title) {
    :won(_) | :won_for_now(_) => "Was {before.holders(title)}"
    :tied(_) => "Was tied"
    :undecided(_) => "Was undecided"
    :empty => "Was empty"
  }
}
