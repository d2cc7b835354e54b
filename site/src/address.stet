// Which oven is being played. The page's address names it.
import router
import ./rules/puzzles { OvenNumber, lessons }
import ./save
import ./visit { for_this_visit }

live number_in_address = OvenNumber.of(router.query("oven")?.to_int() else 0)

// The lessons, and then any other ovens that the player has tried.
pub live known_numbers: List<OvenNumber> = List.filled_by(
  lessons.size,
  index => OvenNumber(index + 1),
) + save.tried_numbers.filter(tried => tried > lessons.size)

pub live number: OvenNumber = @number_in_address
  else (@known_numbers.first_where(known => not save.progress_of(known).has_delivered) else 1)

// The oven that was opened in place of one that doesn't exist.
live stand_in = for_this_visit<OvenNumber>(@number, _ => true)
pub live is_stand_in = @stand_in.value is not none

// With the oven's number in the address, a delivery doesn't move the page on, and a link can be
// shared.
task name_oven_in_address {
  run while @number_in_address is none

  if router.query("oven") is not none { @stand_in.keep(@number) }
  router.replace("?oven={@number}")
}
