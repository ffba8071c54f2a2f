// Asks the committee to break each tie, and lists the rulings that it has made.
import icons { Icon }
import ../desk
import ../questions { TieOption }
import ../rules/ruling { Ruling, Tie }
import ./parts { Face, hue_of, row_key }

// Each forecast counts the whole vote again. They're left out if they would have to go through more
// entries than this between them, since every change would then make the page pause.
const forecast_budget = 3000

pub view Ties() {
  live ties = desk.outcome.awards.ties
  live option_count = @ties.sum(tie => tie.options.size)
  live has_forecasts = @option_count * desk.outcome.awards.entries.size <= forecast_budget

  <div id="ties" tabindex="-1">
    if not @ties.is_empty() {
      <section class="ties" aria-labelledby="ties-heading">
        <h2 id="ties-heading">
          <Icon name={icons.gavel}/>
          "The committee must break {if @ties.size == 1 { "a tie" } else { "{@ties.size} ties" }}"
        </h2>
        // If a tie changes in any way, what was ticked in it is forgotten.
        for tie in @ties
            key (
              tie.subject,
              tie.seats,
              tie.options.keys(),
              tie.votes_in(desk.book.vote).values(),
            ) {
          <Question tie={tie} has_forecasts={@has_forecasts and tie.seats == 1}/>
        }
      </section>
    }
  </div>
}

view Question(tie: Tie, has_forecasts: Bool) {
  var ticked = Set<Int>()

  fn choose(id: Int) {
    if not @ticked.add(id) { @ticked.swap_remove(id) }
    if @ticked.size < tie.seats { return }
    made = Ruling(tie, replace(edit @ticked, Set()), desk.book.vote)
    desk.change(book => book.rulings.push(made))
  }

  <div class="tie">
    <div class="asking">
      <h3>{questions.question(desk.outcome, tie)}</h3>
      <p>{questions.reason(desk.outcome, tie)}</p>
    </div>
    <div class="choices">
      for option in questions.options(desk.outcome, tie) {
        <button
          class="choice"
          aria-pressed={if tie.seats > 1 { @ticked.has(option.id) } else { none }}
          style.--hue={hue_of(option.title)}
          on.click={choose(option.id)}
        >
          <Face student={option.student}/>
          <span>
            <strong>{label_for(tie, option)}</strong>
            if has_forecasts {
              <small>{questions.consequences(desk.outcome, tie, option)}</small>
            }
          </span>
        </button>
      }
    </div>
  </div>
}

fn label_for(tie: Tie, option: TieOption) -> Text {
  if tie.subject is :title(_) { "Pick {option.name}" } else { "Keep {option.name}" }
}

pub view Rulings() {
  if not desk.book.rulings.is_empty() {
    <section class="rulings" tabindex="-1">
      <h2>"The committee’s rulings"</h2>
      <ul>
        for at, made in desk.book.rulings key row_key(at, desk.book.rulings.size) {
          <li class.lapsed={not desk.outcome.awards.board.rulings.has(made)}>
            <p>
              <span>{questions.verdict(desk.outcome, made)}</span>
              if not desk.outcome.awards.board.rulings.has(made) {
                <small>{questions.why_unused(desk.outcome, made)}</small>
              }
            </p>
            <button
              class="small"
              aria-label="Withdraw ruling {at + 1}"
              on.click={desk.change(book => _ = book.rulings.remove(at))}
            >
              "Withdraw"
            </button>
          </li>
        }
      </ul>
    </section>
  }
}
