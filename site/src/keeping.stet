// Keeps the finished takes and the choices, in the browser and in links.
import browser
import router
import widgets/toasts
import ./keepsake { Keepsake }
import ./phrase { Phrase }
import ./session { Choices }

const storage_key = "scorebook"
const link_key = "book"

// Whose phrase the page has. A link's becomes the visitor's own once they change it.
type Standing = from_link | saved | unsaved

pub table Refusal | words: Str {
  to_save         | "This browser wouldn't save your book. Copy this link by hand to keep it."
  to_copy         | "This browser wouldn't copy the link. Copy it by hand."
}

pub var kept = linked() else saved() else Keepsake {}
pub var refusal: Refusal? = none
var standing: Standing = if linked() is none { :saved } else { :from_link }
var site_address = window.origin + window.location.pathname

pub live link = "{@site_address}?{link_key}={@kept.code()}"

fn linked() -> Keepsake? { Keepsake.from_code(try router.query(link_key)) }

fn saved() -> Keepsake? { Keepsake.from_code(try Storage.get(:local, storage_key)) }

task report_damage {
  if router.query(link_key) is not none and linked() is none {
    toasts.show("That link is broken, so this is your own book.", kind: :error, duration: 0s)
  }

  if Storage.get(:local, storage_key) is not none and saved() is none {
    toasts.show("Your saved book couldn't be read.", kind: :error, duration: 0s)
  }
}

pub fn keep(phrase: Phrase, choices: Choices) {
  if phrase == @kept.phrase and choices == @kept.choices { return }
  take_change(Keepsake { phrase, choices })

  // A reload goes by the address, so any link that's there is dropped or brought up to date.
  if router.query(link_key) is none { return }
  if @standing == :saved { router.replace("/") } else { router.replace("/?book={@kept.code()}") }
}

fn take_change(changed: Keepsake) {
  // A changed phrase is saved at once, and a link's is never saved until it's changed.
  claim if changed.phrase != old @kept.phrase { save(changed) called }
  claim if changed.phrase == old @kept.phrase and old @standing == :from_link {
    save never called and @standing == :from_link
  }

  if changed.phrase != @kept.phrase { @standing = :unsaved }
  @kept = changed
  match @standing {
    :from_link => {}
    :unsaved => save(changed)
    // A mere choice mustn't undo what another tab has recorded since.
    :saved =>
      save(Keepsake { phrase: saved()?.phrase else changed.phrase, choices: changed.choices })
  }
}

fn save(keepsake: Keepsake) {
  if Storage.set(:local, storage_key, keepsake.code()) {
    @standing = :saved
    if @refusal == :to_save { @refusal = none }
  } else {
    @refusal = :to_save
  }
}

pub action copy_link() {
  restart if running

  if await Clipboard.write(@link) {
    toasts.show("Link copied.", kind: :success, duration: 3s)
    if @refusal == :to_copy { @refusal = none }
  } else {
    @refusal = :to_copy
  }
}

pub fn dismiss() { @refusal = none }
