// One title's tally, with where each student stands in it.
import fields
import ./clause_text { Article }
import ./english
import ./naming
import ./results { Results }
import ./rules/vote { Student, Title, Votes }

// A student is `out` if they can't have the title or have given it up.
pub type Tone = winning | waiting | in_line | out

pub data Row { id: Int, name: Text, votes: Votes, share: Text, status: Text, tone: Tone }
pub Row is fields.Fields

pub fn by_votes(title: Title, students: [Student]) -> List<Student> {
  students.sorted_by(student => (-title.votes_for(student.id), naming.identity_key(student.name)))
}

pub fn rows(results: Results, title_id: Int) -> List<Row> {
  title = results.book.vote.title(title_id)
  total = title.total()
  by_votes(title, results.book.vote.students).map(student => {
    votes = title.votes_for(student.id)
    (status, tone) = standing(results, title, student)
    Row {
      id: student.id,
      name: student.name,
      votes,
      share: english.percent(votes, total),
      status,
      tone,
    }
  })
}

fn standing(results: Results, title: Title, student: Student) -> (Text, Tone) {
  if results.book.rules.bar(title, student) is some(bar) {
    return match bar {
      :no_votes => ("No votes", :out)
      :ineligible(at) => ("Not eligible ({Article.eligibility.cite(at)})", :out)
      :below_minimum(at) => ("Below the minimum ({Article.minimum.cite(at)})", :out)
    }
  }

  if results.handovers.any(entry => entry.title == title.id and entry.student == student.id) {
    return ("Gave it up", :out)
  }

  fate = results.fate(title.id)
  if not fate.students().has(student.id) { return ("In line", :in_line) }
  match fate {
    :won(_) => ("Winner", :winning)
    :won_for_now(_) => ("Winner, for now", :winning)
    :tied(_) => ("Tied", :waiting)
    :undecided(_) | :empty => ("Needs a ruling", :waiting)
  }
}

// The fewest votes that meet every minimum on a title.
pub fn votes_needed(results: Results, title: Title) -> Int {
  max(1, results.book.rules.minimums.map(clause => clause.votes_needed(title)).max() else 0)
}
