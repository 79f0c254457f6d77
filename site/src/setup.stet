// What this browser keeps of the console for the next time that the page loads.
import format { Flat }
import json { Json }
import storage
import ./rules/choice { Choice }
import ./rules/mornings { Morning }
import ./rules/pattern { all_open }

// The choice's fields are saved beside the morning's, and not inside a field of their own.
data Setup { morning: Morning, choice: Flat<Choice> }
Setup is Json

// The time that a suggestion was taken isn't saved, so a change to that isn't a change of setup.
fn Setup.new(morning: Morning, take choice: Choice) -> Setup {
  choice.count_as_handmade()
  Setup { morning, choice: Flat(choice) }
}

live slot = storage.slot("setup", Setup(:ordinary, Choice(all_open)))

// The setup as this tab last loaded or saved it. It doesn't change when other tabs save.
var kept = @slot.value

pub fn kept_morning() -> Morning { @kept.morning }

pub fn kept_choice() -> Choice { @kept.choice.value }

// Saves the setup whenever it changes.
pub helper keeper(morning: Morning, choice: Choice) {
  task keep {
    restart on morning, choice

    save(Setup(morning, choice))
  }
}

// Only a change is saved, so a tab that's just opening never replaces another's setup.
fn save(setup: Setup) {
  if setup == @kept { return }
  @kept = setup
  @slot.set(setup)
}
