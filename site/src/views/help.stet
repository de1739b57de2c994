import widgets/dialog
import widgets/shortcuts
import ../state/keys
import ./parts/dialog_header { DialogHeader }
import ./parts/stars { StarRow }

pub view Help(on.close) {
  <dialog.Dialog class="light" aria-label="How to play" on.close={on.close()}>
    <DialogHeader on.close={on.close()}><h2>"How to play"</h2></DialogHeader>
    <p>
      "Study the carton for as long as you like, and then flatten it. Exactly one of the patterns "
      "folds back into it, with every picture in its place and the right way round."
    </p>
    <p>
      "It helps to remember edges: the carrot's tip points at the pear, say. Some pictures look the "
      "same when they're turned, and those turns never count against a pattern."
    </p>
    <p>
      <strong>"Look closer"</strong>
      " puts a pattern on the bench, for free. There you can turn it, or cross it off, and only "
      "“Fold this one” chooses it. A pattern that's crossed off is restored by a click on the road."
    </p>
    <p>
      "With the bench's "
      <strong>"scissors and tape"</strong>
      ", select any cut edge to see the edge that it meets. “Join” tapes the two together, and cuts "
      "an old crease to let the selected face move. It still folds into the same carton. “Undo” "
      "takes back a join, and “As it fell” all of them and the angle, but neither gives back a star."
    </p>
    <p>
      "An unfinished carton waits for you, even if you close the page, unless it came from a link. "
      "It keeps your peek, scissors and misses. Once you've flattened it, seeing it tumble in again "
      "counts as a peek."
    </p>
    <ul>
      <li><StarRow earned={3}/>"Right first time, from memory"</li>
      <li><StarRow earned={2}/>"Right first time, after a peek, the scissors or both"</li>
      <li><StarRow earned={1}/>"Right in the end"</li>
    </ul>
    if not keys.commands.is_empty() {
      <div class="keys">
        <h3>"Keys that work now"</h3>
        <shortcuts.Sheet commands={keys.commands}/>
      </div>
    }
  </dialog.Dialog>
}
