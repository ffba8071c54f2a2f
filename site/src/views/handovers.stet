// Explains each handover, in the order that they happened.
import icons { Icon }
import ../chain_map
import ../desk
import ../story { Chapter, Move }
import ./chain { ChainDrawing }
import ./parts { Face, hue_of }

pub view Handovers() {
  live chapters = story.chapters(desk.outcome)

  if desk.book.vote.titles.is_empty() {
    <p class="empty">"There are no titles yet, so there’s nothing to hand over."</p>
    return
  }

  <Replay chapters={@chapters}/>
  <ol class="chapters">
    for chapter in @chapters { <ChapterItem chapter={chapter}/> }
    <li class="chapter ending">
      <h3>"Nothing moves"</h3>
      <p class="summary">{story.ending(desk.outcome)}</p>
    </li>
  </ol>
}

view Replay(chapters: [Chapter]) {
  // The map is drawn to the end unless someone has wound it back.
  var wound_to: Int? = none
  live map = chain_map.lay_out(desk.outcome)
  live last = desk.outcome.last_round()
  live round = min(@wound_to else @last, @last)

  action play() {
    restart if running

    @wound_to = 0
    while @round < @last {
      await sleep(1800ms)
      @wound_to = @round + 1
    }

    @wound_to = none
  }

  fn wind_to(wanted: Int) {
    play.stop()
    @wound_to = if wanted < @last { wanted } else { none }
  }

  if not @map.lanes.is_empty() {
    <figure class="replay">
      if @last > 0 {
        <div class="controls">
          <button class="primary small" on.click={if play.running { play.stop() } else { play() }}>
            if play.running {
              <Icon name={icons.pause}/>"Stop"
            } else {
              <Icon name={icons.play}/>"Replay"
            }
          </button>
          <input
            type="range"
            aria-label="Round"
            min="0"
            max={@last}
            value={@round}
            on.input={wind_to(value)}
          />
          <p role="status">
            <strong>"{chapters[@round].heading}. "</strong>
            {story.gist(desk.outcome, chapters[@round])}
          </p>
        </div>
      }
      <ChainDrawing map={@map} round={@round}/>
      <figcaption>
        "Each line is a title. It’s dotted while it’s tied, and ends in a star if it’s won."
      </figcaption>
    </figure>
  }
}

view ChapterItem(chapter: Chapter) {
  <li class="chapter">
    <h3>{chapter.heading}</h3>
    if not chapter.summary.is_empty() { <p class="summary">{chapter.summary}</p> }
    for move in chapter.moves { <MoveCard move={move}/> }
  </li>
}

pub view MoveCard(move: Move, heading: Str? = none) {
  <article class="move" style.--hue={hue_of(move.title)}>
    <div class="faces" aria-hidden="true">
      <Faces students={move.from}/>
      if not move.from.is_empty() { <Icon name={icons.arrow_right}/> }
      if move.to.is_empty() {
        <span class="face nobody"></span>
      } else {
        <Faces students={move.to}/>
      }
    </div>
    <div>
      <h4>{heading else desk.outcome.title_name(move.title)}</h4>
      <p>{move.sentences.join(" ")}</p>
    </div>
  </article>
}

// The sentences name everyone, so two faces are enough to show that there are several.
view Faces(students: [Int]) {
  for student in students[..min(2, students.size)] { <Face student={student}/> }
}
