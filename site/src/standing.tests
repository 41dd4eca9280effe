import ./phrase { Ball, Phrase }
import ./session { Choices }
import ./tuning { Tuning }

// A book whose one ball goes to this place.
fn book(at: Int, tuning: Tuning = :noon) -> Keepsake {
  Keepsake {
    phrase: Phrase(1_000, [Ball { ms: 0, at, begins_take: true }]),
    choices: Choices { tuning },
  }
}

test "a link's book replaces the visitor's whole, however many saves that takes" {
  standing = Standing.from_link(is_changed: false).after_new_phrase()
  expect standing.after_new_phrase() == standing
  expect standing.merge(book(1), book(2, tuning: :drizzle)) == book(1)
  expect standing.after_writing(book(1), book(1)) == :saved(book(1))
}

test "a phrase that was outrun waits for a change, even if the other tab puts the old one back" {
  (known, mine, theirs) = (book(0), book(1), book(2))
  unsaved = Standing.saved(known).after_new_phrase()
  expect unsaved.merge(mine, theirs) == theirs

  outrun = unsaved.after_writing(mine, theirs)
  expect outrun == :outrun(known) and outrun.merge(mine, known) == known
  expect outrun.after_new_phrase().merge(book(3), known) == book(3)
}

test "an old clash isn't told again once it's closed, and doesn't hide a refused copy" {
  (unsaved, outrun) = (Standing.unsaved(book(0)), Standing.outrun(book(0)))
  expect refusal_after_writing(unsaved, outrun, :to_copy) == :to_overwrite
  expect refusal_after_writing(outrun, outrun, none) is none
  expect refusal_after_writing(outrun, outrun, :to_copy) == :to_copy
}
