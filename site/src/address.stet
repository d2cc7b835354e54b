// Which oven is being played. The page's address names it.
import browser
import router
import ./rules/puzzles { OvenNumber, lessons }
import ./save

live number_in_address = OvenNumber.of(router.query("oven")?.to_int() else 0)

// The lessons, and then any other ovens that the player has tried.
pub live known_numbers: List<OvenNumber> = List.filled_by(
  lessons.size,
  index => OvenNumber(index + 1),
) + save.tried_numbers.filter(tried => tried > lessons.size)

pub live number: OvenNumber = @number_in_address
  else (@known_numbers.first_where(known => not save.progress_of(known).has_delivered) else 1)

// The oven that was opened in place of one that doesn't exist, until the player leaves it.
var stand_in: OvenNumber? = none
pub live is_stand_in = @stand_in == @number

task forget_stand_in_on_leaving {
  loop {
    _ = await window.next_pagehide()
    @stand_in = none
  }
}

task forget_stand_in {
  run while @stand_in is not none and not @is_stand_in

  @stand_in = none
}

// With the oven's number in the address, a delivery doesn't move the page on, and a link can be
// shared.
task name_oven_in_address {
  run while @number_in_address is none

  if router.query("oven") is not none { @stand_in = @number }
  router.replace("?oven={@number}")
}
