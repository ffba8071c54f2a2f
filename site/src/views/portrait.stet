// A pen-and-ink yearbook portrait. It's drawn from a number, and isn't meant as anyone's likeness.

// `back` is drawn behind the head, and `front` over it.
table Hair | back: Literal | front: Literal {
  curls    | "M50 12c7-5 16-2 19 3 8 0 13 7 12 14 6 4 7 13 2 19 3 8-2 16-9 17-3 5-9 6-13 4H39c-4 2-10 1-13-4-7-1-12-9-9-17-5-6-4-15 2-19-1-7 4-14 12-14 3-5 12-8 19-3z" | "M29 46c-2-17 9-23 21-23s23 6 21 23c-4-2-6-6-6-9-4 2-8 1-10-2-3 3-8 3-11 0-2 3-6 4-9 2 0 4-2 7-6 9z"
  quiff    | ""            | "M30 50c-4-10-4-19 2-24 2-9 14-13 24-10 6 2 11 1 15-2 1 4 0 8-2 11 5 6 4 15 1 25-2-5-3-10-4-14-9 4-21 4-30 0-2 4-4 8-6 14z"
  long     | "M26 46c0-18 10-27 24-27s24 9 24 27c0 16 5 32 4 50H22c-1-18 4-34 4-50z" | "M28 53c-2-20 7-31 22-31s24 11 22 31c-10-4-19-12-22-21-3 9-12 17-22 21z"
  mop      | ""            | "M30 52c-6-4-7-11-4-15-2-6 2-12 8-12 1-6 9-9 14-6 5-4 13-2 15 4 7-1 12 5 10 12 4 5 2 13-3 17 0-5-2-9-4-12-4 1-7-1-8-4-3 3-8 3-10 0-3 4-8 5-12 3-3 3-5 8-6 13z"
  waves    | "M27 44c0-16 9-25 23-25s23 9 23 25c0 8 8 12 6 21 6 7 3 18-7 21H28c-10-3-13-14-7-21-2-9 6-13 6-21z" | "M28 52c-2-19 7-30 22-30s24 11 22 30c-6-4-10-11-11-19-7 9-20 14-33 19z"
  parted   | ""            | "M30 51c-5-17 1-30 19-31 19-1 26 13 21 31-3-4-4-9-4-14-8 1-18-1-24-5-2 4-5 6-8 7 0 4-2 8-4 12z"
  bob      | "M25 47c0-18 10-27 25-27s25 9 25 27v19c0 6-4 9-10 9H35c-6 0-10-3-10-9z" | "M28 52c-2-20 8-30 22-30s24 10 22 30l-4-10H32z"
  crop     | ""            | "M30 49c-3-16 2-27 20-27s23 11 20 27l-4-6-1-8c-10-2-20-2-30 0l-1 8z"
  bun      | "M50 6c7 0 11 5 11 10s-4 9-11 9-11-4-11-9 4-10 11-10z" | "M29 51c-3-19 7-29 21-29s24 10 21 29c-3-9-10-16-21-18-11 2-18 9-21 18z"
  swoop    | ""            | "M30 52c-7-16-1-33 19-33 21 0 27 16 21 33-2-4-3-8-3-12-3-1-5-3-7-6-5 7-17 10-26 9z"
}

table Collar | lines: Literal {
  crew       | "M38 83c3 9 21 9 24 0M34 85c5 13 27 13 32 0"
  shirt      | "M41 81l9 11 9-11 5 4-6 12-8-5-8 5-6-12zM50 92v28"
  bow_tie    | "M41 81l9 10 9-10M50 93l-9-4v9zM50 93l9-4v9zM34 86l12 34M66 86l-12 34"
}

table Mouth | lines: Literal {
  grin      | "M42 61h16c-1 9-15 9-16 0z"
  smile     | "M43 63c4 4 10 4 14 0"
  smirk     | "M44 65c4 2 10 1 13-3"
}

// The features repeat at different rates, so neighboring numbers look quite unlike.
pub view Portrait(look: Int) {
  live hair = Hair.all[look.floor_mod(Hair.all.size)]
  live tone = look.floor_mod(7)

  <svg class="portrait tone-{@tone}" viewBox="0 0 100 112" aria-hidden="true">
    <path class="hair" d={@hair.back}/>
    <path class="clothes" d="M12 120c0-24 10-33 29-38h18c19 5 29 14 29 38z"/>
    <path class="skin" d="M42 68v14c2 8 14 8 16 0V68z"/>
    <path class="collar" d={Collar.all[look.floor_mod(Collar.all.size)].lines}/>
    <path class="skin" d="M31 48c-7-2-6 11 1 11M69 48c7-2 6 11-1 11"/>
    <path class="skin" d="M30 46c0-14 9-21 20-21s20 7 20 21c0 17-8 29-20 29S30 63 30 46z"/>
    <path class="hair" d={@hair.front}/>
    <path class="eyes" d="M42 50v1.5M58 50v1.5"/>
    <path d="M50 53l-1.5 4h2.5"/>
    <path
      d={Mouth.all[(look / 2).floor_mod(Mouth.all.size)].lines}
      class.skin={(look / 2).floor_mod(3) == 0}
    />
    if look.floor_mod(13) is 3 | 5 | 11 {
      <circle cx="41.5" cy="51" r="6"/>
      <circle cx="58.5" cy="51" r="6"/>
      <path d="M47.5 50h5"/>
    }
  </svg>
}

// The outline of a portrait, for a title that nobody has.
pub view Silhouette() {
  <svg class="portrait silhouette" viewBox="0 0 100 112" aria-hidden="true">
    <path d="M12 120c0-24 10-33 30-38v-9c-8-4-12-15-12-27 0-14 9-21 20-21s20 7 20 21c0 12-4 23-12 27v9c20 5 30 14 30 38"/>
  </svg>
}
