// The two articles whose clauses are tried in order, and so can be dragged up and down.
import icons { Icon }
import extra/sortable { Sortable }
import widgets/menus
import ../clause_text { Article }
import ../desk
import ../effects
import ../rules/clauses { Keep, Tiebreak }
import ./rulebook { ArticleSection, Clause }

const general_keeps: List<Keep> = [
  :most_votes, :biggest_share, :biggest_lead, :own_wish, :last_in_line,
]

const general_tiebreaks: List<Tiebreak> = [:most_votes_overall, :fewest_chances]

pub view KeepArticle() {
  live vote = desk.book.vote
  live clauses = desk.book.rules.keeps
  live named = @vote.titles.filter(title => not @clauses.has(:named(title.id)))

  fn add(clause: Keep) { desk.change(book => book.rules.keeps.push(clause)) }

  fn reorder(move: sortable.Move<Keep>) {
    desk.change(book => move.apply(edit book.rules.keeps, clause => clause))
  }

  <ArticleSection article={:keep}>
    view add() {
      <AddMenu name="Add a clause on which title is kept">
        for clause in general_keeps key clause {
          <menus.MenuItem disabled={@clauses.has(clause)} on.click={add(clause)}>
            {clause_text.keep(@vote, clause)}
          </menus.MenuItem>
        }
        <menus.Submenu disabled={@named.is_empty()}>
          view label() { "A particular title" }
          for title in @named {
            <menus.MenuItem on.click={add(:named(title.id))}>{title.name}</menus.MenuItem>
          }
        </menus.Submenu>
      </AddMenu>
    }
    <Sortable
      class="priorities"
      items={@clauses}
      id={clause => clause}
      name={clause => clause_text.keep(@vote, clause)}
      label="Clauses on which title is kept"
      on.move={reorder(value)}
    >
      view row(clause) {
        at = @clauses.find_where(other => other == clause) else return
        <Clause
          number={Article.keep.cite(at)}
          effect={effects.of_keep(desk.outcome, at)}
          on.remove={desk.change(book => book.rules.keeps.retain(other => other != clause))}
        >
          {clause_text.keep(@vote, clause)}
        </Clause>
      }
    </Sortable>
    <Fallback clauses={@clauses.size}/>
  </ArticleSection>
}

pub view TiebreakArticle() {
  live clauses = desk.book.rules.tiebreaks
  live groups = desk.book.groups().filter(name => not @clauses.has(:in_group(name)))

  fn add(clause: Tiebreak) { desk.change(book => book.rules.tiebreaks.push(clause)) }

  fn reorder(move: sortable.Move<Tiebreak>) {
    desk.change(book => move.apply(edit book.rules.tiebreaks, clause => clause))
  }

  <ArticleSection article={:tiebreak}>
    view add() {
      <AddMenu name="Add a clause on level votes">
        for clause in general_tiebreaks key clause {
          <menus.MenuItem disabled={@clauses.has(clause)} on.click={add(clause)}>
            {clause_text.tiebreak(clause)}
          </menus.MenuItem>
        }
        <menus.Submenu disabled={@groups.is_empty()}>
          view label() { "Whoever is in a group" }
          for name in @groups {
            <menus.MenuItem on.click={add(:in_group(name))}>{name}</menus.MenuItem>
          }
        </menus.Submenu>
      </AddMenu>
    }
    <Sortable
      class="priorities"
      items={@clauses}
      id={clause => clause}
      name={clause => clause_text.tiebreak(clause)}
      label="Clauses on level votes"
      on.move={reorder(value)}
    >
      view row(clause) {
        at = @clauses.find_where(other => other == clause) else return
        <Clause
          number={Article.tiebreak.cite(at)}
          effect={effects.of_tiebreak(desk.outcome, at)}
          on.remove={desk.change(book => book.rules.tiebreaks.retain(other => other != clause))}
        >
          {clause_text.tiebreak(clause)}
        </Clause>
      }
    </Sortable>
    <Fallback clauses={@clauses.size}/>
  </ArticleSection>
}

view AddMenu(name: Str, children: view()) {
  <menus.Menu class="ghost small" aria-label={name}>
    view label() { <Icon name={icons.plus}/>"Add" }
    children()
  </menus.Menu>
}

view Fallback(clauses: Int) {
  <p class="default">
    match clauses {
      0 => "The committee decides."
      1 => "If that doesn’t settle it, the committee decides."
      else => "Tried in order, and then the committee decides."
    }
  </p>
}
