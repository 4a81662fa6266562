// Which night this tab is on. It's in the address, so a link gives a friend the same puzzle.
import router
import ./saving/diary

type NightNumber = Int where 1 <= it < Int.max_value()

// This is read once, so that playing in another tab doesn't change the night in this one.
var resumed_night = diary.last_played

pub live night_number = parse_night(router.query("night") else "") else @resumed_night
pub live next_night = night_after(@night_number)

task put_night_in_address { router.replace("?night={@night_number}") }

fn parse_night(text: Str) -> Int? { NightNumber.of(try text.to_int()) }

fn night_after(number: Int) -> Int? { NightNumber.of(try number.checked_add(1)) }
