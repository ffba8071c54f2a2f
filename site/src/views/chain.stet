// Draws the map of the chain. The screen shows it as far as a given round, and a printout has it
// all.
import ../chain_map { ChainMap, Lane, Leg, header_height }
import ../desk
import ../english
import ./parts { hue_of }
import ./portrait { Portrait }

pub view ChainDrawing(map: ChainMap, round: Int) {
  live width = map.columns[map.columns.size - 1]

  <div
    class="scroller"
    tabindex="0"
    role="img"
    aria-label="A map of the handovers that are listed below"
  >
    <svg viewBox="0 0 {@width} {map.height}" style.min-width="{@width * 4 / 5}px">
      for lane in map.lanes { <LaneBand lane={lane} width={@width}/> }
      for at, left in map.columns[..map.columns.size - 1] key at {
        <line class="divider" x1={left} x2={left} y1="0" y2={map.height}/>
        <text class="heading" class.ahead={at > round} x={left + 8} y={header_height - 10}>
          {column_name(at)}
        </text>
      }
      for leg in map.legs key (leg.title, leg.student, leg.round) {
        <LegLine map={map} leg={leg} is_ahead={leg.round > round}/>
      }
      // The labels come after all the lines, so that none is drawn over.
      for leg in map.legs key (leg.title, leg.student, leg.round) {
        if leg.is_first {
          <text
            class="label"
            class.print-only={leg.round > round}
            style.--hue={hue_of(leg.title)}
            x={start_of(map, leg)}
            y={leg.y - 6}
          >
            {short_title(desk.outcome.title_name(leg.title))}
          </text>
        }
        if leg.round == round or leg.round == desk.outcome.last_round() {
          <Marker leg={leg} x={map.columns[leg.round + 1] - 9} is_ahead={leg.round > round}/>
        }
      }
      for end in map.dead_ends key (end.title, end.y) {
        <g class="leg" class.print-only={end.round > round} style.--hue={hue_of(end.title)}>
          <path pathLength="1" d="M{map.columns[end.round]} {end.y}h{map.bend_width()}"/>
          <text class="dead-end" x={map.columns[end.round] + map.bend_width() + 4} y={end.y + 4}>
            "✕ left empty"
          </text>
        </g>
      }
    </svg>
  </div>
}

fn column_name(round: Int) -> Text {
  if round == 0 { return "The count" }
  if desk.outcome.awards.rounds[round].ruling is none { "Round {round}" } else { "{round}: ruling" }
}

// Many titles begin alike, so it's the ending that has to fit.
fn short_title(name: Str) -> Text {
  english.shortened(name.replace("Most Likely to ", "…").replace("Most likely to ", "…"), 22)
}

fn start_of(map: ChainMap, leg: Leg) -> Int {
  map.columns[leg.round] + (if leg.round == 0 { 8 } else { map.bend_width() })
}

view LaneBand(lane: Lane, width: Int) {
  live student = desk.book.vote.student(lane.student)
  live middle = lane.top + lane.height / 2

  <g class="lane">
    <rect y={lane.top + 1} width={width} height={lane.height - 2} rx="4"/>
    <svg x="3" y={@middle - 15} width="28" height="30"><Portrait look={@student.look}/></svg>
    <text x="36" y={@middle + 4}>{english.shortened(@student.name, 16)}</text>
  </g>
}

view LegLine(map: ChainMap, leg: Leg, is_ahead: Bool) {
  live left = map.columns[leg.round]
  live right = map.columns[leg.round + 1]
  live start = if leg.is_first { start_of(map, leg) } else { @left }
  live half = @left + map.bend_width() / 2

  <g
    class="leg"
    class.tied={leg.is_tied}
    class.print-only={is_ahead}
    style.--hue={hue_of(leg.title)}
  >
    for y in leg.from {
      <path
        class="bend"
        pathLength="1"
        d="M{@left} {y}C{@half} {y} {@half} {leg.y} {@start} {leg.y}"
      />
    }
    <path
      class="run"
      pathLength={if leg.is_tied { none } else { 1 }}
      d="M{@start} {leg.y}H{@right}"
    />
  </g>
}

// At the end, a star is a title that's won. Part way through, a dot only says where a title is.
view Marker(leg: Leg, x: Int, is_ahead: Bool) {
  live is_end = leg.round == desk.outcome.last_round()
  live is_won = desk.outcome.awards.winner_of(leg.title) == leg.student

  <g
    class="marker"
    class.print-only={is_ahead}
    class.screen-only={not @is_end}
    style.--hue={hue_of(leg.title)}
  >
    <circle
      cx={x}
      cy={leg.y}
      r={if @is_end { 10 } else { 6 }}
      class.open={@is_end and not @is_won}
    />
    if @is_end {
      <text x={x} y={leg.y + 4}>
        if @is_won { "★" } else { "?" }
      </text>
    }
  </g>
}
