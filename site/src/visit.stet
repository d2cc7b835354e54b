// What lasts only for this visit to an oven, and is never saved.
import browser
import ./rules/puzzles { OvenNumber }

// Keeps a value while the player stays at the oven that has this number, and `still_stands` is true
// of it. Once it has ended, it doesn't come back.
pub helper for_this_visit<T: Copy + Owned>(number: OvenNumber, still_stands: fn(T) -> Bool) {
  var kept: (OvenNumber, T)? = none

  pub live value: T? = match @kept {
    some((kept_at, held)) if kept_at == number and still_stands(held) => held
    else => none
  }

  pub fn keep(value: T) { @kept = (number, value) }

  pub fn end() { @kept = none }

  // Otherwise it would return if the player, or the save, came back to where they were.
  task end_for_good {
    run while @kept is not none and @value is none

    end()
  }

  // A browser may keep the page alive behind its Back button, so leaving has to end what a reload
  // would. Looking at another tab isn't leaving.
  task end_on_leaving {
    loop {
      _ = await window.next_pagehide()
      end()
    }
  }
}
