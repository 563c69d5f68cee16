// How seats are judged, and which keys there are.
import widgets/dialog
import widgets/shortcuts
import ../state/commands

pub view Help(on.close) {
  <dialog.Dialog class="help" aria-label="How it works" on.close={on.close()}>
    <h2>"How it works"</h2>
    <p>
      "A straight line is drawn from the eyes in each seat to each chosen court point. If it touches anything, that point is hidden. In the view from a seat, whatever hides a point is painted orange."
    </p>
    <ul>
      <li data-status="clear"><b>"Clear. "</b>"Every chosen point can be seen."</li>
      <li data-status="restricted">
        <b>"Restricted. "</b>"A head or something built hides at least one."
      </li>
      <li data-status="unusable">
        <b>"Unusable. "</b>
        "The seat is off the site, in the players' 5 m free zone, built over or facing away from the court, or more than half of the points would be hidden even with no crowd, or it has no way out and the plan requires one. It's left empty."
      </li>
    </ul>
    <p>
      "A way out is a gangway at either end of the seat's block. The seat has to be at most the 14th from it, with nothing built in the gangway or in any seat on the way."
    </p>
    <p>
      "All the rest are taken by people who sit still, with their eyes 1.2 m above the floor and the top of their head 12 cm higher. The net can be seen through, but its posts can't."
    </p>
    <h3>"Keys"</h3>
    <shortcuts.Sheet commands={commands.all}/>
    <p>
      "Once you've clicked or tabbed to something on the plan, the arrow keys move it by 10 cm, or by a metre with Shift, and R turns it. Enter takes a seat in a stand, and in the view from a seat the arrow keys look around."
    </p>
    <footer><button class="primary" on.click={on.close()}>"Close"</button></footer>
  </dialog.Dialog>
}
