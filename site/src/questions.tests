import ./random_votes { random_results }

test "each question lists and names all of its options, and says how many there's room for" (
  seed: u64,
) {
  outcome = random_results(seed)
  for tie in outcome.awards.ties {
    reason = reason(outcome, tie)
    kind = if tie.subject is :title(_) { "Student" } else { "Title" }
    expect options(outcome, tie).map(option => (option.id, option.name))
      == tie.options.keys().sorted().map(id => (id, "{kind} {id}"))
    expect tie.options.all(id => reason.contains("{kind} {id}"))
    if tie.subject is :student(_) { expect reason.contains("room for only {tie.seats} of them") }
  }
}
