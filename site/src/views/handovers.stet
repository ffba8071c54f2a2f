// Explains each handover, in the order that they happened.
import icons { Icon }
import ../desk
import ../story { Chapter, Move }
import ./parts { Face, hue_of }

pub view Handovers() {
  live chapters = story.chapters(desk.outcome)
  live tie_count = desk.outcome.awards.ties.size

  <ol class="chapters">
    for chapter in @chapters { <ChapterItem chapter={chapter}/> }
    <li class="chapter ending">
      <h3>"Nothing moves"</h3>
      <p class="summary">
        if @tie_count == 0 {
          "No tie is open, so the results are final."
        } else {
          "The clauses can go no further until the committee breaks {@tie_count.with_noun("tie", "ties")}."
        }
      </p>
    </li>
  </ol>
}

view ChapterItem(chapter: Chapter) {
  <li class="chapter">
    <h3>{chapter.heading}</h3>
    if not chapter.summary.is_empty() { <p class="summary">{chapter.summary}</p> }
    for move in chapter.moves { <MoveCard move={move}/> }
  </li>
}

pub view MoveCard(move: Move, heading: Str? = none) {
  <article class="move" style.--hue={hue_of(move.title)}>
    <div class="faces" aria-hidden="true">
      <Faces students={move.from}/>
      if not move.from.is_empty() { <Icon name={icons.arrow_right}/> }
      if move.to.is_empty() {
        <span class="face nobody"></span>
      } else {
        <Faces students={move.to}/>
      }
    </div>
    <div>
      <h4>{heading else desk.outcome.title_name(move.title)}</h4>
      <p>{move.sentences.join(" ")}</p>
    </div>
  </article>
}

// The sentences name everyone, so two faces are enough to show that there are several.
view Faces(students: [Int]) {
  for student in students[..min(2, students.size)] { <Face student={student}/> }
}
