// The two articles whose clauses are tried in order, and so can be dragged up and down.
import icons { Icon }
import extra/sortable { Sortable }
import widgets/menus
import ../clause_text { Article }
import ../desk
import ../effects
import ../rules/clauses { Keep, Tiebreak }
import ./rulebook { ArticleSection, Clause }

const general_keeps: List<Keep> = [
  :most_votes, :biggest_share, :biggest_lead, :own_wish, :last_in_line,
]

const general_tiebreaks: List<Tiebreak> = [:most_votes_overall, :fewest_chances]

type Edit<T> = add(T) | remove(T) | move(sortable.Move<T>)

fn Edit.apply<T: Key + Owned + Copy>(self, edit clauses: List<T>) {
  match self {
    :add(clause) => clauses.push(clause)
    :remove(clause) => clauses.retain(other => other != clause)
    :move(move) => move.apply(edit clauses, clause => clause)
  }
}

pub view KeepArticle() {
  <OrderedArticle
    article={:keep}
    topic="which title is kept"
    clauses={desk.book.rules.keeps}
    general={general_keeps}
    submenu="A particular title"
    particular={desk.book.vote.titles.map(title => (Keep.named(title.id), title.name))}
    text={clause => clause_text.keep(desk.book.vote, clause)}
    effect={at => effects.of_keep(desk.outcome, at)}
    on.edit={desk.change(book => value.apply(edit book.rules.keeps))}
  />
}

pub view TiebreakArticle() {
  <OrderedArticle
    article={:tiebreak}
    topic="level votes"
    clauses={desk.book.rules.tiebreaks}
    general={general_tiebreaks}
    submenu="Whoever is in a group"
    particular={desk.book.groups().map(name => (Tiebreak.in_group(name), name))}
    text={clause_text.tiebreak}
    effect={at => effects.of_tiebreak(desk.outcome, at)}
    on.edit={desk.change(book => value.apply(edit book.rules.tiebreaks))}
  />
}

// The Add menu lists the general clauses, and its submenu the particular ones, each by its label.
view OrderedArticle<T: Key + Owned + Copy>(
  article: Article,
  topic: Str,
  clauses: [T],
  general: [T],
  submenu: Str,
  particular: [(T, Text)],
  text: fn(T) -> Text,
  effect: fn(Int) -> Text,
  on.edit: Edit<T>,
) {
  live unused = particular.filter(((clause, _)) => not clauses.has(clause))

  <ArticleSection article={article}>
    view add() {
      <menus.Menu class="ghost small" aria-label="Add a clause on {topic}">
        view label() { <Icon name={icons.plus}/>"Add" }
        for clause in general key clause {
          <menus.MenuItem disabled={clauses.has(clause)} on.click={on.edit(:add(clause))}>
            {text(clause)}
          </menus.MenuItem>
        }
        <menus.Submenu disabled={@unused.is_empty()}>
          view label() { {submenu} }
          for (clause, name) in @unused key clause {
            <menus.MenuItem on.click={on.edit(:add(clause))}>{name}</menus.MenuItem>
          }
        </menus.Submenu>
      </menus.Menu>
    }
    <Sortable
      class="priorities"
      items={clauses}
      id={clause => clause}
      name={clause => text(clause)}
      label="Clauses on {topic}"
      on.move={on.edit(:move(value))}
    >
      view row(clause) {
        at = clauses.find_where(other => other == clause) else return
        <Clause number={article.cite(at)} effect={effect(at)} on.remove={on.edit(:remove(clause))}>
          {text(clause)}
        </Clause>
      }
    </Sortable>
    <Fallback clauses={clauses.size}/>
  </ArticleSection>
}

view Fallback(clauses: Int) {
  <p class="default">
    match clauses {
      0 => "The committee decides."
      1 => "If that doesn’t settle it, the committee decides."
      else => "Tried in order, and then the committee decides."
    }
  </p>
}
