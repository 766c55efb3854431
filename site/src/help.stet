// The rules in the player's words, and the keyboard shortcuts.
import widgets/dialog
import widgets/shortcuts { Command }

pub type Shortcut = hiccup | skip_flight | slow_motion | help

pub const commands: List<Command<Shortcut>> = [
  Command { id: :hiccup, label: "Hiccup", keys: "h" },
  Command { id: :skip_flight, label: "Skip to the landing", keys: "k" },
  Command { id: :slow_motion, label: "Slow motion", keys: "s" },
  Command { id: :help, label: "This page", keys: "?" },
]

pub view Help(on.close) {
  <dialog.Dialog class="parchment help" aria-label="The rules" on.close={on.close()}>
    <h2 tabindex="-1" autofocus>"How to play"</h2>
    <p>
      "The dragon has hiccups, and has made a ring toss of them. Aim it, set the size and strength "
      "of up to three puffs, and let them go. Each hiccup makes one ring."
    </p>
    <p>
      <b>"Rings pull on each other. "</b>
      "The one behind narrows and shoots through, while the leader widens and slows. Together they "
      "fly farther than any ring can alone."
    </p>
    <p>
      <b>"A tired ring tips flat and sinks. "</b>
      "It scores if it settles around a spire, and breaks if it touches any stone. A ring that only "
      "helps another along costs you nothing."
    </p>
    <ul>
      <li><b>"★"</b>" Ring a spire."</li>
      <li><b>"★★"</b>" Ring every spire in one volley."</li>
      <li><b>"★★★"</b>" Make each fit snug, within the widths under its tower, or tied to it."</li>
    </ul>
    <p>
      <b>"Make your own in the Workshop. "</b>
      "Start a new course or copy the open one, and then drag its towers and rocks, or use their "
      "dials. Changing its pieces or its wind clears its stars. A ring around two spires scores on "
      "the one whose foot it reaches first. If it's at both, it scores on the nearer, or else the "
      "thinner."
    </p>
    <p>
      <b>"Fire while you edit. "</b>
      "Done counts the volleys that have landed as tries, if they flew at the pieces and wind that "
      "you keep. So a win in the editor is ready to share. Cancel drops them with your changes."
    </p>
    <p>
      <b>"Dare a friend. "</b>
      "Once your course has two stars, Share gives you a link. It adds the course to your friend's "
      "workshop, with your best volley as its hint."
    </p>
    <shortcuts.Sheet class="wide-only" commands={commands}/>
    <button class="primary" on.click={on.close()}>"Back to the game"</button>
  </dialog.Dialog>
}
