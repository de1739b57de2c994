// Words that the buttons and the list of keys have to agree on.
import ./game

// What the page calls a choice.
pub fn letter(choice: Size) -> Text { "{Char('A' + choice)}" }

// What a button says of a peek or the scissors.
pub live price_of_help = if game.attempt.is_help_free() { "free" } else { "costs a star" }
