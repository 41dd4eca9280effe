// The choices that are printed along the bottom selvedge.
import ./field { Patience }
import ./game
import ./tuning { Tuning }
import ./umpire { Habit }

const dog_tip = "Clear the field and start again (Esc)"

pub view Controls() {
  <footer class="selvedge">
    <Group title="Tuning">
      for tuning in Tuning.all {
        <Choice
          group="tuning"
          label={tuning.label}
          is_chosen={tuning == game.choices.tuning}
          on.choose={game.retune(tuning)}
        />
      }
    </Group>
    <Group title="The flock waits">
      for patience in Patience.all {
        <Choice
          group="patience"
          label="{patience.ms / 1000} s"
          is_chosen={patience == game.choices.patience}
          on.choose={game.set_patience(patience)}
        />
      }
    </Group>
    <Group title="Left alone, the umpire">
      for habit in Habit.all {
        <Choice
          group="habit"
          label={habit.label}
          is_chosen={habit == game.choices.habit}
          on.choose={game.set_habit(habit)}
        />
      }
    </Group>
    <DogButton/>
  </footer>
}

// The focus stays where it is during play, so the next key puts the tip away.
view DogButton() {
  var has_tip = true

  <button
    aria-keyshortcuts="Escape"
    title={dog_tip}
    on.click={game.call_dog()}
    on.focus={@has_tip = true}
    on.keydown={@has_tip = false}
  >
    "Call the dog"
    if @has_tip { <span class="tip" aria-hidden="true">{dog_tip}</span> }
  </button>
}

view Group(title: Str, children: view()) {
  <div class="group" role="radiogroup" aria-label={title}>
    <span class="title" aria-hidden="true">{title}</span>
    <div class="choices">children()</div>
  </div>
}

view Choice(group: Literal, label: Str, is_chosen: Bool, on.choose) {
  <label>
    <input type="radio" name={group} checked={is_chosen} on.change={on.choose()}/>
    {label}
  </label>
}
