// Whether a tab's phrase is safe, and so what a save writes and what the page says about it.
// keeping.stet does the reading and the writing.
import ./keepsake { Keepsake }

// `known` is this tab's phrase and choices, as it opened them or last saved them.
pub type Standing =
  // The book is a link's. It replaces the visitor's own once its phrase has changed.
  | from_link(is_changed: Bool)
  // The phrase is just as this tab opened it or last saved it.
  | saved(known: Keepsake)
  // The phrase has changed, and every save tries to write it.
  | unsaved(known: Keepsake)
  // Another tab changed the saved phrase first. This one isn't tried again until it changes.
  | outrun(known: Keepsake)

pub table Refusal | words: Str {
  to_save         | "This browser wouldn't save your book. Copy this link by hand to keep it."
  to_overwrite    | "This phrase isn't saved, because another tab has changed your book. Copy this link by hand to keep it."
  to_copy         | "This browser wouldn't copy the link. Copy it by hand."
}

fn Standing.known(self) -> Keepsake? {
  match self {
    :from_link(_) => none
    :saved(known) | :unsaved(known) | :outrun(known) => known
  }
}

pub fn Standing.after_new_phrase(self) -> Standing {
  if @known() is some(known) { :unsaved(known) } else { :from_link(is_changed: true) }
}

// What to write over the book that's `found` in the storage, which other tabs may have changed. It
// gets just what this tab has changed, unless this tab's book is a link's, which replaces it whole.
pub fn Standing.merge(self, mine: Keepsake, found: Keepsake?) -> Keepsake {
  (some(theirs), some(known)) = (found, @known()) else return mine
  replaces_phrase = self is :unsaved(_) and theirs.phrase == known.phrase
  Keepsake {
    phrase: if replaces_phrase { mine.phrase } else { theirs.phrase },
    choices: theirs.choices.with_changes(known.choices, mine.choices),
  }
}

pub fn Standing.after_writing(self, mine: Keepsake, written: Keepsake) -> Standing {
  if written.phrase == mine.phrase { return :saved(mine) }

  // The saved phrase is another tab's, so only the choices went in.
  known = Keepsake { ..(@known() else panic("a link is written whole")), choices: mine.choices }
  if self is :saved(_) { :saved(known) } else { :outrun(known) }
}

// What the page says after a write that worked, if it was `showing` this before. A write doesn't
// answer a refused copy, and an old clash is only told again in place of a refused save.
pub table refusal_after_writing(before: Standing, after: Standing, showing: Refusal?) -> Refusal? {
  :unsaved(_) | :outrun(_) | _        => :to_overwrite
  _           | :outrun(_) | :to_save => :to_overwrite
  _           | :outrun(_) | _        => showing
  _           | _          | :to_copy => :to_copy
  _           | _          | _        => none
}
