// The rulebook, as sentences with blanks to fill in. Every change takes effect at once.
import icons { Icon }
import ../clause_text { Article }
import ../desk
import ../effects
import ../rules/clauses { Access, Eligibility, Limit, Minimum, Scope, Unit, Who }
import ./parts { RemoveButton, row_key }
import ./priorities { KeepArticle, TiebreakArticle }

pub view RulebookEditor() {
  <section class="rulebook" aria-labelledby="rulebook-heading">
    <h2 id="rulebook-heading">"The committee’s rulebook"</h2>
    <EligibilityArticle/>
    <MinimumArticle/>
    <LimitArticle/>
    <KeepArticle/>
    <TiebreakArticle/>
  </section>
}

pub view ArticleSection(article: Article, children: view(), add: view() = view() {}) {
  <section class="article" tabindex="-1" data-article={article.name}>
    <header>
      <h3><span class="numeral">"{article.number}"</span>{article.heading}</h3>
      add()
    </header>
    children()
  </section>
}

pub view Clause(number: Str, effect: Str, children: view(), on.remove) {
  <div class="clause">
    <span class="number">{number}</span>
    <div class="sentence">children()<small class="effect">{effect}</small></div>
    <RemoveButton label="Remove clause {number}" on.remove={on.remove()}/>
  </div>
}

view AddButton(label: Str, on.add) {
  <button class="ghost small" aria-label={label} on.click={on.add()}>
    <Icon name={icons.plus}/>"Add"
  </button>
}

// A new clause does nothing until it says who it's about, so until then it's only a draft.
data Blanks { scope: Scope = :every_title, access: Access = :closed, who: Who? = none }

view EligibilityArticle() {
  var draft: Blanks? = none
  live clauses = desk.book.rules.eligibility

  // A draft keeps its row once it's a clause, since the rest of a name may still be being typed.
  live rows = @clauses.map(clause => Blanks {
    scope: clause.scope,
    access: clause.access,
    who: clause.who,
  }) + if @draft is some(blanks) { [with_known_title(blanks)] } else { [] }

  fn fill(at: Int, blanks: Blanks) {
    who = blanks.who else {
      @draft = blanks
      return
    }

    clause = Eligibility { scope: blanks.scope, access: blanks.access, who }
    if at < @clauses.size {
      return desk.change(book => book.rules.eligibility[at] = clause)
    }

    @draft = none
    desk.change(book => book.rules.eligibility.push(clause))
  }

  fn remove(at: Int) {
    if at < @clauses.size {
      desk.change(book => _ = book.rules.eligibility.remove(at))
    } else {
      @draft = none
    }
  }

  <ArticleSection article={:eligibility}>
    view add() {
      <AddButton
        label="Add an eligibility clause"
        on.add={if @draft is none { @draft = Blanks {} }}
      />
    }
    for at, blanks in @rows key row_key(at, @rows.size) {
      number = Article.eligibility.cite(at)
      effect: Text = match @clauses.get(at) {
        some(clause) => effects.of_eligibility(desk.outcome, clause)
        none => "This does nothing until you choose who."
      }

      <Clause number={number} effect={effect} on.remove={remove(at)}>
        <ScopeBlank
          number={number}
          scope={blanks.scope}
          on.pick={fill(at, Blanks { ..blanks, scope: value })}
          autofocus={blanks.who is none}
        />
        " is "
        <AccessBlank
          number={number}
          access={blanks.access}
          on.pick={fill(at, Blanks { ..blanks, access: value })}
        />
        " "
        <WhoBlank
          number={number}
          who={blanks.who}
          on.pick={fill(at, Blanks { ..blanks, who: value })}
        />
      </Clause>
    }
    if @rows.is_empty() { <p class="default">"Anyone can win any title."</p> }
  </ArticleSection>
}

// The title may have been removed while the draft was open.
fn with_known_title(draft: Blanks) -> Blanks {
  is_known = desk.book.vote.titles.any(title => draft.scope.covers(title.id))
  Blanks { ..draft, scope: if is_known { draft.scope } else { :every_title } }
}

view MinimumArticle() {
  live clauses = desk.book.rules.minimums

  fn add() {
    desk.change(book => book.rules.minimums.push(Minimum {
      scope: :every_title,
      amount: 5,
      unit: :votes,
    }))
  }

  fn rewrite(at: Int, clause: Minimum) { desk.change(book => book.rules.minimums[at] = clause) }

  <ArticleSection article={:minimum}>
    view add() { <AddButton label="Add a minimum" on.add={add()}/> }
    for at, clause in @clauses key row_key(at, @clauses.size) {
      number = Article.minimum.cite(at)
      <Clause
        number={number}
        effect={effects.of_minimum(desk.outcome, clause)}
        on.remove={desk.change(book => _ = book.rules.minimums.remove(at))}
      >
        <ScopeBlank
          number={number}
          scope={clause.scope}
          on.pick={rewrite(at, Minimum { ..clause, scope: value })}
        />
        " needs at least "
        <input
          class="blank"
          type="number"
          min="0"
          aria-label="Amount in clause {number}"
          value={clause.amount}
          on.change={rewrite(at, Minimum { ..clause, amount: value })}
        />
        " "
        <select
          class="blank"
          aria-label="Unit in clause {number}"
          value={clause.unit}
          on.change={rewrite(at, Minimum { ..clause, unit: value })}
        >
          for unit in Unit.all { <option value={unit.name}>{unit.label}</option> }
        </select>
      </Clause>
    }
    if @clauses.is_empty() { <p class="default">"One vote is enough to win."</p> }
  </ArticleSection>
}

view LimitArticle() {
  live limit = desk.book.rules.limit

  fn set_limit(wanted: Limit) { desk.change(book => book.rules.limit = wanted) }

  <ArticleSection article={:limit}>
    <div class="clause">
      <span class="number">{Article.limit.cite(0)}</span>
      <div class="sentence">
        "Nobody holds more than "
        <input
          class="blank"
          type="number"
          min="1"
          max="99"
          aria-label="Awards per student"
          value={@limit}
          on.change={set_limit(value)}
        />
        if @limit == 1 { " award" } else { " awards" }
      </div>
    </div>
  </ArticleSection>
}

view ScopeBlank(number: Str, scope: Scope, on.pick: Scope, ...select) {
  live title_id: Int? = if scope is :title(id) { id } else { none }

  <select
    class="blank"
    aria-label="Title in clause {number}"
    value={@title_id}
    on.change={on.pick(if value is some(id) { :title(id) } else { :every_title })}
    ...
  >
    <option value="">"Every title"</option>
    for title in desk.book.vote.titles { <option value="{title.id}">{title.name}</option> }
  </select>
}

view AccessBlank(number: Str, access: Access, on.pick: Access) {
  <select
    class="blank"
    aria-label="Access in clause {number}"
    value={access}
    on.change={on.pick(value)}
  >
    for choice in Access.all { <option value={choice.name}>{choice.label}</option> }
  </select>
}

// The select's value is a position in `choices`, since a group and a student may share a name.
view WhoBlank(number: Str, who: Who?, on.pick: Who) {
  live groups = desk.book.groups().map(name => Who.group(name))
  live students = desk.book.vote.students
    .sorted_by(student => student.name)
    .map(student => Who.student(student.id))
  live choices = @groups + @students
  live position: Int? = @choices.find_where(choice => who == choice)

  <select
    class="blank"
    aria-label="Who in clause {number}"
    value={@position}
    on.change={if value is some(at) { on.pick(@choices[at]) }}
  >
    if who is none { <option value="">"choose who…"</option> }
    <optgroup label="Groups">
      for at, group in @groups key at {
        <option value="{at}">{clause_text.who(desk.book.vote, group)}</option>
      }
    </optgroup>
    <optgroup label="Students">
      for at, student in @students key at {
        <option value="{@groups.size + at}">{clause_text.who(desk.book.vote, student)}</option>
      }
    </optgroup>
  </select>
}
