// Works several tabs of one browser in any order, and holds what's saved to a model of "Saving and
// sharing" in README.md.
import random
import test_tabs { BrowserTab, open_tab, role }
import ../helpers/links { code_of, saved_code }
import ../helpers/overhearing { FakeSpeaker }
import ../helpers/playing { book_holds, home_row }
import ../keepsake { Keepsake }
import ../session { Choices }
import ../speaker { Speaker }

with test_tabs, Speaker = FakeSpeaker {}

type Step =
  | record(note: Int)
  | rub_out
  | choose(group: Int, option: Int)
  | switch
  | reload
  | open_link

// With few notes, two tabs often come to the same phrase by different ways.
fn draw_step(edit rng: random.Rng) -> Step {
  match rng.below(16) {
    0..=3 => :record(rng.below(2))
    4..=7 => :rub_out
    8..=11 => :choose(rng.below(3), rng.below(3))
    12 => :switch
    13 | 14 => :reload
    else => :open_link
  }
}

const groups = [
  ["Noon", "Drizzle", "Evensong"],
  ["4 s", "8 s", "20 s"],
  ["Conducts", "Counts sheep", "Plays on"],
]

// Each take has one ball, at the top of the round. The fourth choice is strict time.
type Book { takes: List<Int> = [], choices: [Int; 4] = [0, 1, 0, 0] }

const linked = Book { takes: [9, 10], choices: [2, 2, 2, 1] }

const linked_choices = Choices {
  tuning: :evensong,
  patience: :saintly,
  habit: :plays_on,
  is_strict: true,
}

const link = "/?book={code_of(1_000, [";0", "'0"], choices: linked_choices)}"

// `known` is the saved phrase when it opened or last saved one. A link's tab has none.
type Tab {
  page: BrowserTab,
  shown: Book = Book {},
  known: List<Int>? = some([]),
  is_warned: Bool = false,
}

fn saved_in(page: BrowserTab) -> Book {
  code = saved_code(page) else return Book {}
  Keepsake { phrase, choices } = Keepsake.from_code(code) else panic("it can't be read")
  Book {
    takes: phrase.balls.map(ball => Int(ball.at)),
    choices: [
      Int(choices.tuning),
      Int(choices.patience),
      Int(choices.habit),
      Int(choices.is_strict),
    ],
  }
}

fn Tab.choose(edit self, group: Int, option: Int, edit saved: Book) {
  if replace(edit @shown.choices[group], option) == option or @known is none { return }
  saved.choices[group] = option

  // Another tab may have come to the very phrase that this one was refused.
  if saved.takes == @shown.takes { @save_phrase(edit saved) }
}

fn Tab.save_phrase(edit self, edit saved: Book) {
  if @known is none { saved = copy @shown }
  @is_warned = saved.takes != @known and saved.takes != @shown.takes
  if @is_warned { return }
  saved.takes = @shown.takes
  @known = @shown.takes
}

fn Tab.make(edit self, step: Step, edit saved: Book) {
  match step {
    :record(note) => {
      for key in ["1", home_row[note], "2"] { @page.press(key) }
      @shown.takes.push(note)
      @save_phrase(edit saved)
    }
    :rub_out => if @shown.takes.pop() is not none {
      @page.click("Rub out")
      @save_phrase(edit saved)
    }
    :choose(group, option) => {
      @page.click(groups[group][option])
      @choose(group, option, edit saved)
    }
    :switch => {
      @page.press("3")
      @choose(3, 1 - @shown.choices[3], edit saved)
    }
    :reload => {
      @page.reload()
      if @known is not none { self = Tab { page: @page, shown: saved, known: saved.takes } }
    }
    :open_link => {
      @page.visit(link)
      self = Tab { page: @page, shown: linked, known: none }
    }
  }
}

// A page is slow to open, so this takes a few long walks and not many short ones.
test "a tab saves only what it changed, and never over a phrase that it hasn't shown" {
  set_time_limit(3m)
  var rng = random.new(each(1, 2, 3)), saved = Book {}
  var tabs = List.filled_by(3, _ => Tab { page: open_tab("/") })
  for _ in 0..100 {
    edit tab = tabs[rng.below(3)]
    tab.make(draw_step(edit rng), edit saved)
    expect saved_in(tab.page) == saved and tab.page.is_visible(role(:alert)) == tab.is_warned
    expect (book_holds(tab.page).cut(' ').0.to_int() else 0) == tab.shown.takes.size
    for group, labels in groups { expect tab.page.is_checked(labels[tab.shown.choices[group]]) }
  }
}
