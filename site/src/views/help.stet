import icons { Icon }
import widgets/dialog
import widgets/shortcuts
import ../state/keys
import ./stars { StarRow }

pub view Help(on.close) {
  <dialog.Dialog class="light" aria-label="How to play" on.close={on.close()}>
    <header>
      <h2>"How to play"</h2>
      <button class="icon ghost" aria-label="Close" on.click={on.close()}>
        <Icon name={icons.x}/>
      </button>
    </header>
    <p>
      "Study the carton for as long as you like, and then flatten it. Exactly one of the patterns "
      "folds back into it, with every picture in its place and the right way round."
    </p>
    <p>
      "It helps to remember edges: the carrot's tip points at the pear, say. Some pictures look the "
      "same when they're turned, and those turns never count against a pattern."
    </p>
    <ul>
      <li><StarRow earned={3}/>"Right first time, from memory"</li>
      <li><StarRow earned={2}/>"Right first time, after a peek"</li>
      <li><StarRow earned={1}/>"Right in the end"</li>
    </ul>
    if not keys.commands.is_empty() {
      <div class="keys">
        <h3>"Keys that work now"</h3>
        <shortcuts.Sheet commands={keys.commands}/>
      </div>
    }
  </dialog.Dialog>
}
