// The player's best stars for each lunch, kept in the browser.
import storage
import ../rules/progress { Progress }
import ../rules/round { Round }

live saved = storage.slot("lunch-progress", Progress())
pub live progress = @saved.value

pub fn keep_stars(round: Round) { @saved.change(it => it.credit(round)) }
