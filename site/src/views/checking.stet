// The spellings that are still to check, and the choices that have been made for the others.
import fields
import extra/data_table
import widgets/combobox { Combobox }
import widgets/toasts
import ../desk
import ../rules/vote { Recipient, TooManyVotes }
import ../spellings { Spelling }
import ../suggestions { Class, Pick, Suggestion }
import ../yearbook { NameProblem }
import ./names
import ./parts { SearchField }

// Any more rows would push the tallies out of sight.
const page_size = 10

data Row { key: Text, text: Text, votes: Int, counts_for: Text }
Row is fields.Fields

fn pick(spelling: Spelling, picked: Pick) {
  match picked {
    :student(id) => choose(spelling, :student(id))
    :nobody => choose(spelling, :nobody)
    :new_student => desk.change(
      book => spellings.choose_new_student(edit book, spelling)
    ) catch refusal {
      message = match refusal {
        NameProblem(problem) => names.explain(:student, problem)
        TooManyVotes(excess) => excess.message()
      }

      toasts.show(message, kind: :error)
    }
  }
}

fn choose(spelling: Spelling, recipient: Recipient?) {
  desk.change(book => spellings.choose(edit book, spelling, recipient)) catch excess {
    toasts.show(excess.message(), kind: :error)
  }
}

fn count_rest_as_nobody() {
  desk.change(book => spellings.count_rest_as_nobody(edit book))
}

fn name_of(recipient: Recipient?) -> Text {
  if recipient is some(chosen) { desk.book.vote.name_of(chosen) } else { "" }
}

pub view Checking() {
  var shows_choices = false
  live unchecked = spellings.to_check(desk.book)

  <div class="checking" tabindex="-1">
    if not @unchecked.is_empty() {
      <section class="unchecked" aria-labelledby="unchecked-heading">
        <header>
          <h2 id="unchecked-heading">"Names to check"</h2>
          <button class="small" on.click={count_rest_as_nobody()}>
            "Count the rest as nobody"
          </button>
        </header>
        <p class="muted">"A choice covers every title, and is remembered for later ballots."</p>
        <SpellingTable label="Names to check" listed={@unchecked}/>
      </section>
    }
    if not desk.book.choices.is_empty() {
      <section class="chosen" aria-label="Your choices">
        <button
          class="link"
          aria-expanded={@shows_choices}
          on.click={@shows_choices = not @shows_choices}
        >
          "{if @shows_choices { "Hide" } else { "Show" }} your choices"
        </button>
        if @shows_choices {
          <SpellingTable label="Your choices" listed={spellings.chosen(desk.book)}/>
        }
      </section>
    }
  </div>
}

view SpellingTable(label: Str, listed: [Spelling]) {
  var query = data_table.Query { page_size }
  live class = Class(desk.book.vote.students)
  live rows = listed.map(spelling => Row {
    key: spelling.key,
    text: spelling.text,
    votes: spelling.votes,
    counts_for: name_of(spelling.recipient),
  })

  live columns = [
    data_table.column("text", "Spelling", sortable: false),
    data_table.column("votes", "Votes", sortable: false, searchable: false),
    data_table.column("counts_for", "Counts for", sortable: false),
  ]
  live table = data_table.table(@rows, row => row.key, @columns, @query, on.query: @query = value)

  <SearchField table={@table} label="Search {label.lower_ascii()}"/>
  <data_table.Table table={@table} label={label} cards={false}>
    view cell(row, field) {
      spelling = listed.first_where(it => it.key == row.key) else return
      match field {
        "text" => <span class="spelling">{row.text}</span>
        "votes" => <span class="votes">{row.votes.with_commas()}</span>
        else => <Picker key={row.key} spelling={spelling} class={@class}/>
      }
    }
  </data_table.Table>
  if @table.page_count > 1 {
    <data_table.Footer table={@table} label="Pages of {label.lower_ascii()}"/>
  }
}

view Picker(spelling: Spelling, class: Class) {
  // Until something is typed, the field shows the choice that stands.
  var typed: Text? = none
  live suggested = class.suggestions(spelling.text, @typed else "")

  fn take_suggestion(suggestion: Suggestion) {
    @typed = none
    pick(spelling, suggestion.pick)
  }

  <span class="picker">
    <Combobox
      aria-label="Who {spelling.text} is"
      placeholder="Choose"
      text={@typed else name_of(spelling.recipient)}
      options={@suggested}
      on.input={@typed = value}
      on.pick={take_suggestion(value)}
      on.blur={@typed = none}
    >
      view heading(suggestion, at) {
        if at == 0 or @suggested.get(at - 1)?.section != suggestion.section {
          <small class="section">{suggestion.section.heading}</small>
        }
      }
      view row(suggestion) { {suggestion.label} }
    </Combobox>
    if spelling.recipient is not none {
      <button
        class="small"
        aria-label="Withdraw the choice for {spelling.text}"
        on.click={choose(spelling, none)}
      >
        "Withdraw"
      </button>
    }
  </span>
}
