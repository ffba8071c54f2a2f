// Fields for the names of students and titles, which say why a name is refused.
import icons { Icon }
import widgets/toasts
import ../desk
import ../yearbook { NameProblem }

pub table Kind | noun: Str {
  student      | "student"
  title        | "title"
}

fn Kind.add(self, name: Str) -> Int {
  match self {
    :student => desk.change(book => book.add_student(name))
    :title => desk.change(book => book.add_title(name))
  }
}

fn Kind.rename(self, id: Int, name: Str) {
  match self {
    :student => desk.change(book => book.rename_student(id, name))
    :title => desk.change(book => book.rename_title(id, name))
  }
}

fn Kind.remove(self, id: Int) {
  match self {
    :student => desk.change(book => book.remove_student(id))
    :title => desk.change(book => book.remove_title(id))
  }
}

pub fn explain(kind: Kind, problem: NameProblem) -> Text {
  match problem {
    :blank => "A {kind.noun} needs a name."
    :taken(name) => "There’s already a {kind.noun} called {name}."
  }
}

pub view AddForm(kind: Kind, on.add: Int) {
  var name = ""
  var problem: Text? = none

  fn add() {
    id = kind.add(@name) catch refusal {
      @problem = explain(kind, refusal)
      return
    }

    @name = ""
    on.add(id)
  }

  <form class="add-form" on.submit={add()}>
    <input
      aria-label="New {kind.noun}"
      placeholder="New {kind.noun}"
      value={edit @name}
      on.input={@problem = none}
    />
    <button><Icon name={icons.plus}/>"Add {kind.noun}"</button>
    if @problem is some(message) { <p class="danger" role="alert">{message}</p> }
  </form>
}

pub view NameField(kind: Kind, id: Int, name: Str) {
  fn rename(typed: Str) {
    kind.rename(id, typed) catch refusal { toasts.show(explain(kind, refusal), kind: :error) }
  }

  <input
    class="name-field"
    aria-label="Name of {name}"
    data-tip="Rename"
    value={name}
    on.change={rename(value)}
  />
}

pub view DeleteButton(kind: Kind, id: Int, name: Str) {
  fn remove() {
    clauses = desk.book.rules.size()
    kind.remove(id)
    lost = clauses - desk.book.rules.size()
    also = if lost == 0 {
      ""
    } else {
      ", and {lost.with_noun("clause", "clauses")} about that {kind.noun}"
    }

    toasts.show("Removed {name}{also}.")
  }

  <button
    class="ghost icon small"
    aria-label="Remove {name}"
    data-tip="Remove {name}"
    on.click={remove()}
  >
    <Icon name={icons.trash_2}/>
  </button>
}
