// Compares the tallies with a plain model, which keeps each vote on a slip of its own.
import json
import random
import ./made_up
import ./notices
import ./pastes/ballots
import ./pastes/form { Ballots, Poll }
import ./pastes/tally_list
import ./saved

const names: List<Text> = ["ana", "ben", "anna", "zed", "idk"]
const titles: List<Text> = ["Funniest", "Kindest"]

type Mark = student(Int) | spelled(Text) | removed
data Slip { title: Text, mark: Mark }
type Heap = student(Int) | nobody | unchecked | removed

type Model {
  students: Map<Text, Int> = Map(),
  choices: Map<Text, Heap> = Map(),
  slips: List<Slip> = [],
}

fn Model.heap(self, slip: Slip) -> Heap {
  match slip.mark {
    :student(id) => :student(id)
    :spelled(name) => @choices.get(name) else :unchecked
    :removed => :removed
  }
}

fn Model.count(self, title: Str, heap: Heap) -> Int {
  @slips.count(slip => slip.title == title and @heap(slip) == heap)
}

fn Model.votes(self, name: Text) -> Int { @slips.count(slip => slip.mark == :spelled(name)) }

fn Model.is_disputed(self, name: Text) -> Bool {
  @students.get(name) is some(id) and @choices.get(name) is some(heap) and heap != :student(id)
}

fn Model.add(edit self, title: Str, student: Int, votes: Int) {
  @slips.grow_by(votes, Slip { title, mark: :student(student) })
}

type Step =
  | paste_ballots
  | choose_student
  | choose_nobody
  | choose_new
  | withdraw
  | count_rest
  | type_count
  | add
  | rename
  | remove
  | discard
  | paste_tally
  | make_up

// Takes a step in the yearbook, and by the rules' own words in the model.
fn Model.take_step(edit self, edit book: Yearbook, step: Step, edit rng: random.Rng) {
  (name, title) = (names[rng.below(names.size)], copy book.vote.titles[rng.below(2)])
  if @students.is_empty() { @students["ana"] = book.add_student("ana") }
  (known, student) = @students.entry_list().map(it => (it.key, it.value))[rng.below(@students.size)]
  listed = to_check(book) + chosen(book)
  spelling = listed.get(rng.below(max(1, listed.size)))
  match step {
    :paste_ballots => {
      cells = List.filled_by(rng.below(9), _ => copy names[rng.below(names.size)])
      typed = cells.map(cell => if rng.below(2) == 0 { cell } else { cell.upper_ascii() })
      polls: List<Poll> = [Poll { title: title.name, cells: typed }]
      sheet = Ballots { polls, counted: cells.size, repeats: 0 }
      if cells.any(cell => @is_disputed(cell)) {
        expect ballots.apply(edit book, sheet) fails ballots.Disputed { .. }
        return
      }

      ballots.apply(edit book, sheet)
      @slips.retain(slip => slip.title != title.name)
      for cell in cells {
        mark: Mark = if @students.get(cell) is some(id) { :student(id) } else { :spelled(cell) }
        @slips.push(Slip { title: title.name, mark })
      }
    }
    :choose_student => if spelling is some(it) {
      choose(edit book, it, :student(student))
      @choices[it.key] = :student(student)
    }
    :choose_nobody => if spelling is some(it) {
      choose(edit book, it, :nobody)
      @choices[it.key] = :nobody
    }
    :choose_new => if spelling is some(it) {
      if @students.has(it.key) {
        expect choose_new_student(edit book, it) fails _
      } else {
        (@students[it.key], @choices[it.key]) = (book.next_id, :student(book.next_id))
        choose_new_student(edit book, it)
      }
    }
    :withdraw => if spelling is some(it) {
      choose(edit book, it, none)
      @choices.swap_remove(it.key)
    }
    :count_rest => {
      count_rest_as_nobody(edit book)
      for each_name in names {
        if @votes(each_name) > 0 and not @choices.has(each_name) { @choices[each_name] = :nobody }
      }
    }
    :type_count => {
      votes = rng.below(4)
      book.set_votes(title.id, student, votes)
      @slips = @slips.filter(slip => slip.title != title.name or @heap(slip) != :student(student))
      @add(title.name, student, votes)
    }
    :add => if not @students.has(name) { @students[name] = book.add_student(name) }
    :rename => if not @students.has(name) {
      book.rename_student(student, name)
      @students.swap_remove(known)
      @students[name] = student
    }
    :remove => {
      book.remove_student(student)
      @slips = @slips.map(slip => if @heap(slip) == :student(student) {
        Slip { ..slip, mark: :removed }
      } else {
        slip
      })

      @choices.retain((_, heap) => heap != :student(student))
      @students.swap_remove(known)
    }
    :discard => {
      book.discard_removed_votes(title.id)
      @slips.retain(slip => slip != Slip { title: title.name, mark: :removed })
    }
    :paste_tally => {
      if not @students.has(name) { @students[name] = book.next_id }
      tally_list.apply(edit book, tally_list.read("{title.name},{name},2"))
      @slips.retain(slip => slip.title != title.name)
      @add(title.name, @students[name], 2)
    }
    :make_up => {
      made_up.recount(edit book, 1)
      @slips.clear()
      for made in book.vote.titles {
        for id, votes in made.tally { @add(made.name, id, votes) }
      }
    }
  }
}

fn Model.expect_same(self, book: Yearbook) {
  expect book.vote.students.size == @students.size
  for title in book.vote.titles {
    expect title.total() == @slips.count(slip => slip.title == title.name)
    expect title.unchecked_votes() == @count(title.name, :unchecked)
    expect title.votes_for_nobody() == @count(title.name, :nobody)
    expect title.removed_votes() == @count(title.name, :removed)
    for _, id in @students {
      expect title.votes_for(id) == @count(title.name, :student(id))
    }
  }

  unchecked = names.filter(name => @votes(name) > 0 and not @choices.has(name))
  expect to_check(book).map(it => (it.text.lower_ascii(), it.votes))
    == unchecked.sorted().sorted_by(name => -@votes(name)).map(name => (name, @votes(name)))
  expect chosen(book).map(it => (it.text.lower_ascii(), it.votes))
    == @choices.keys().sorted().map(name => (name, @votes(name)))
  expect (notices.of_unchecked(book.vote) is none) == unchecked.is_empty()
  expect saved.read(json.encode(book)) == book
}

test "after any pastes, choices and edits, each vote is just where a plain count puts it" (
  seed: u64,
) {
  var rng = random.new(seed), book = Yearbook {}, model = Model {}
  for title in titles { _ = book.add_title(title) }

  // Most of the other steps only matter once there are ballots and choices.
  steps = Step.all[..] + [:paste_ballots, :paste_ballots, :choose_student, :choose_student]
  for _ in 0..40 {
    model.take_step(edit book, steps[rng.below(steps.size)], edit rng)
    model.expect_same(book)
  }
}
