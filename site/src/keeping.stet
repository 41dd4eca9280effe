// Keeps the finished takes and the choices, in the browser and in links, as standing.stet decides.
import browser
import router
import web
import widgets/toasts
import ./keepsake { Keepsake }
import ./phrase { Phrase }
import ./session { Choices }
import ./standing { Refusal, Standing, refusal_after_writing }

const storage_key = "scorebook"
const link_key = "book"

pub var kept = read_link() else read_storage() else Keepsake {}

var standing: Standing = if read_link() is none {
  :saved(@kept)
} else {
  :from_link(is_changed: false)
}

// This is just the notice that's showing. It can be closed, and has no say in what's saved.
pub var refusal: Refusal? = none

var site_address = window.origin + window.location.pathname
pub live link = "{@site_address}?{link_key}={@kept.code()}"

fn read_link() -> Keepsake? { Keepsake.from_code(try router.query(link_key)) }

fn read_storage() -> Keepsake? { Keepsake.from_code(try Storage.get(:local, storage_key)) }

fn store(keepsake: Keepsake) -> Bool { Storage.set(:local, storage_key, keepsake.code()) }

task report_damage {
  if router.query(link_key) is not none and read_link() is none {
    toasts.show("That link is broken, so this is your own book.", kind: :error, duration: 0s)
  }

  if Storage.get(:local, storage_key) is not none and read_storage() is none {
    toasts.show("Your saved book couldn't be read.", kind: :error, duration: 0s)
  }
}

pub fn keep(phrase: Phrase, choices: Choices) {
  if phrase == @kept.phrase and choices == @kept.choices { return }
  take_change(Keepsake { phrase, choices })

  // A reload goes by the address, so any link that's there is dropped or brought up to date.
  if router.query(link_key) is none { return }
  match @standing {
    :saved(_) | :outrun(_) => router.replace("/")
    :from_link(_) | :unsaved(_) => router.replace(web.with_query_param("/", link_key, @kept.code()))
  }
}

fn take_change(changed: Keepsake) {
  // A changed phrase is saved at once, and a link's is never saved until it's changed.
  claim if changed.phrase != old @kept.phrase { save(changed) called }
  claim if changed.phrase == old @kept.phrase and old @standing == :from_link(is_changed: false) {
    save never called and @standing == old @standing
  }

  // A changed phrase is written, or else the page says why not.
  claim if changed.phrase != old @kept.phrase and @refusal is none {
    last store(written) returned true and written.phrase == changed.phrase
  }

  if changed.phrase != @kept.phrase { @standing = @standing.after_new_phrase() }
  @kept = changed
  if @standing != :from_link(is_changed: false) { save(changed) }
}

fn save(mine: Keepsake) {
  // Links apart, a saved phrase is only replaced by a tab that opened it or saved it, and a choice
  // only by a tab that changed it.
  claim before store(written) {
    last read_storage() returned found
      and if found is some(theirs)
          and old @standing is :saved(seen) | :unsaved(seen) | :outrun(seen) {
            (written.phrase == theirs.phrase or theirs.phrase == seen.phrase)
              and written.choices == theirs.choices.with_changes(seen.choices, mine.choices)
          } else {
            written == mine
          }
  }

  merged = @standing.merge(mine, read_storage())
  if not store(merged) {
    @refusal = :to_save
    return
  }

  after = @standing.after_writing(mine, merged)
  @refusal = refusal_after_writing(@standing, after, @refusal)
  @standing = after
}

pub action copy_link() {
  restart if running

  if await Clipboard.write(@link) {
    toasts.show("Link copied.", kind: :success, duration: 3s)
    if @refusal == :to_copy { @refusal = none }
  } else {
    @refusal = :to_copy
  }
}

pub fn dismiss() { @refusal = none }
