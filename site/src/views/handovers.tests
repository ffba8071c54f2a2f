import test_tabs { css, open_tab }
import ../helpers { open_screen, rule }

with test_tabs

test "every handover in the example is explained, in order" {
  tab = open_tab("/")
  expect tab.texts(css("[role=tab] .badge")) == ["1 tie", "6"]
  open_screen(tab, "handovers")
  expect tab.texts(css(".chapter h3"))
    == ["The count", "Round 1", "Round 2", "Round 3", "Round 4", "Nothing moves"]
  expect tab.texts(css(".summary")) == [
    "Maya Okafor comes first in 3 titles, but clause 3.1 allows only 1.",
    "The clauses can go no further until the committee breaks 1 tie.",
  ]

  travel = "Most Likely to Travel the World"
  expect tab.texts(css(".move h4")) == [
    "Most Athletic",
    "Best Dressed",
    travel,
    travel,
    "Best Smile",
    "Most Artistic",
    "Always Late",
  ]
  expect tab.texts(css(".move p")) == [
    "Lucy Tran and Marcus Bell are tied for it, with 35 votes each.",
    "Maya Okafor gives it up to keep Funniest. By clause 4.1, they have more votes for Funniest: 48 against 41. It passes to Theo Lindqvist, with 33 votes.",
    "Maya Okafor gives it up to keep Funniest. By clause 4.1, they have more votes for Funniest: 48 against 37. Ivy Chen has 29 votes, but it’s closed to Yearbook staff (clause 1.2). It passes to Priya Raman, with 24 votes.",
    "Priya Raman gives it up to keep Future President. By clause 4.1, they have more votes for Future President: 44 against 24. It passes to Omar Haddad, with 15 votes.",
    "Theo Lindqvist gives it up to keep Best Dressed. By clause 4.1, they have more votes for Best Dressed: 33 against 28. It passes to Sofia Marquez, with 26 votes.",
    "Sofia Marquez gives it up to keep Best Smile. By clause 4.1, they have more votes for Best Smile: 26 against 23. It passes to Hana Sato, with 19 votes.",
    "Hana Sato gives it up to keep Most Artistic. By clause 4.1, they have more votes for Most Artistic: 19 against 16. Ben Carter has 14 votes, but it’s open only to Seniors (clause 1.1). Jonah Weiss has 9 votes, but needs 10 (clause 2.1). Nobody else qualifies, so it’s left empty.",
  ]
}

test "a ruling takes its place in the story, and the chain goes on from it" {
  tab = open_tab("/")
  rule(tab, "Pick Marcus Bell")
  open_screen(tab, "handovers")
  expect tab.texts(css(".chapter h3"))[5..] == ["Round 5: a ruling", "Round 6", "Nothing moves"]
  expect tab.texts(css(".summary"))[1..] == [
    "The committee rules that Marcus Bell goes ahead of Lucy Tran for Most Athletic.",
    "No tie is open, so the results are final.",
  ]

  expect tab.texts(css(".move h4"))[7..] == ["Most Athletic", "Best Singer"]
  expect tab.texts(css(".move p"))[7] == "It goes to Marcus Bell, with 35 votes."
}

test "a handover shows the giver's face, and then the receiver's" {
  tab = open_tab("/")
  open_screen(tab, "handovers")

  // In the first handover, Maya's portrait has tone 0 and Theo's has tone 1.
  faces = ".chapter:nth-child(2) .move:first-of-type .face"
  expect tab.count(css("{faces}:first-child .tone-0")) == 1
  expect tab.count(css("{faces}:last-child .tone-1")) == 1
}
