// Keeps the finished takes and the choices, in the browser and in links.
import browser
import router
import widgets/toasts
import ./keepsake { Keepsake }
import ./phrase { Phrase }
import ./session { Choices }

const storage_key = "scorebook"
const link_key = "book"

// Whose phrase the page has. A link's becomes the visitor's own once they change it. One that's
// `unsaved` is tried again at any change, but one that's `outrun` by another tab's only if it
// changes.
type Standing = from_link | saved | unsaved | outrun

pub table Refusal | words: Str {
  to_save         | "This browser wouldn't save your book. Copy this link by hand to keep it."
  to_overwrite    | "This phrase isn't saved, because another tab has changed your book. Copy this link by hand to keep it."
  to_copy         | "This browser wouldn't copy the link. Copy it by hand."
}

pub var kept = linked() else saved() else Keepsake {}
pub var refusal: Refusal? = none
var standing: Standing = if linked() is none { :saved } else { :from_link }
var site_address = window.origin + window.location.pathname

// This tab's phrase and choices, as it opened them or last saved them. It's none until a link's
// have replaced the visitor's own.
var known: Keepsake? = if @standing == :saved { @kept } else { none }

pub live link = "{@site_address}?{link_key}={@kept.code()}"

fn linked() -> Keepsake? { Keepsake.from_code(try router.query(link_key)) }

fn saved() -> Keepsake? { Keepsake.from_code(try Storage.get(:local, storage_key)) }

task report_damage {
  if router.query(link_key) is not none and linked() is none {
    toasts.show("That link is broken, so this is your own book.", kind: :error, duration: 0s)
  }

  if Storage.get(:local, storage_key) is not none and saved() is none {
    toasts.show("Your saved book couldn't be read.", kind: :error, duration: 0s)
  }
}

pub fn keep(phrase: Phrase, choices: Choices) {
  if phrase == @kept.phrase and choices == @kept.choices { return }
  take_change(Keepsake { phrase, choices })

  // A reload goes by the address, so any link that's there is dropped or brought up to date.
  if router.query(link_key) is none { return }
  if @standing is :saved | :outrun {
    router.replace("/")
  } else {
    router.replace("/?book={@kept.code()}")
  }
}

fn take_change(changed: Keepsake) {
  // A changed phrase is saved at once, and a link's is never saved until it's changed.
  claim if changed.phrase != old @kept.phrase { save(changed) called }
  claim if changed.phrase == old @kept.phrase and old @standing == :from_link {
    save never called and @standing == :from_link
  }

  // A changed phrase is written, or else the page says why not.
  claim if changed.phrase != old @kept.phrase and @refusal is none {
    last store(written) returned true and written.phrase == changed.phrase
  }

  if changed.phrase != @kept.phrase { @standing = :unsaved }
  @kept = changed
  if @standing != :from_link { save(changed) }
}

// Writes just what this tab has changed into the saved book, which other tabs may have changed too.
fn save(mine: Keepsake) {
  // Links apart, a saved phrase is only replaced by a tab that opened it or saved it, and a choice
  // only by a tab that changed it.
  claim before store(written) {
    last saved() returned found
      and if (found, old @known) is (some(theirs), some(seen)) {
        (written.phrase == theirs.phrase or theirs.phrase == seen.phrase)
          and written.choices == theirs.choices.with_changes(seen.choices, mine.choices)
      } else {
        written == mine
      }
  }

  var merged = copy mine
  if (saved(), @known) is (some(theirs), some(seen)) {
    merged.choices = theirs.choices.with_changes(seen.choices, mine.choices)
    if @standing != :unsaved or theirs.phrase != seen.phrase { merged.phrase = theirs.phrase }
  }

  if not store(merged) {
    @refusal = :to_save
  } else if merged.phrase == mine.phrase {
    @known = mine
    @standing = :saved
    if @refusal != :to_copy { @refusal = none }
  } else {
    // The saved phrase is another tab's, so only the choices went in.
    if edit @known is some(seen) { seen.choices = mine.choices }
    if @standing == :unsaved {
      @standing = :outrun
      @refusal = :to_overwrite
    } else if @refusal == :to_save {
      @refusal = if @standing == :outrun { :to_overwrite } else { none }
    }
  }
}

fn store(keepsake: Keepsake) -> Bool { Storage.set(:local, storage_key, keepsake.code()) }

pub action copy_link() {
  restart if running

  if await Clipboard.write(@link) {
    toasts.show("Link copied.", kind: :success, duration: 3s)
    if @refusal == :to_copy { @refusal = none }
  } else {
    @refusal = :to_copy
  }
}

pub fn dismiss() { @refusal = none }
