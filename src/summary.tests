import ./samples { judgment_of, linked, not_imposed, years }

test "the summary gives the term, the chains, the links and how they were added" {
  counts = [
    years("Robbery", 5),
    years("Assault", 2),
    not_imposed("Trespass"),
    years("Firearm", 3),
    years("Théft", 1),
  ]
  expect of(linked(counts, ["Assault with Robbery", "Firearm after Assault"])) == """
    SENTENCE SUMMARY

    Controlling term: 8 years (2,920 days)

    Chain 1 controls: 8 years (2,920 days)
      ● Robbery           5 years  1,825 days
      │   with Assault  (2 years)
      ● then Firearm      3 years  1,095 days
    Chain 2: 1 year (365 days)
      ● Théft              1 year    365 days
    Not imposed
      - Trespass

    Links
      Assault is concurrent with Robbery.
      Firearm is consecutive to Assault.

    A year is 365 days and a month is 30 days.
    Terms are added in days. Concurrent counts add only their longest term, and
    the others are shown in parentheses. Chains run at the same time as each
    other, so the longest one controls.

    """
}

test "a summary with no counts has no empty sections" {
  expect of(judgment_of([]))
    .starts_with("SENTENCE SUMMARY\n\nNo controlling term: no sentence is imposed.\n\nA year is")
}
