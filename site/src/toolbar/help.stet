// A dialog that says how the count is made, and lists the keys.
import widgets/dialog
import widgets/shortcuts
import ../commands

pub view HelpDialog(on.close) {
  <dialog.Dialog class="roomy" aria-label="How it works" on.close={on.close()}>
    <h2 tabindex="-1" autofocus>"How it works"</h2>
    <p>
      "Related plants on far-apart lands either rode apart as the land drifted, or crossed the sea. "
      "Of all the histories that fit your map and your tree, this page finds one with the fewest crossings."
    </p>
    <ul>
      <li>"A lineage lives on one land at a time, and never on one that's under the sea."</li>
      <li>
        "Moving is free while lands touch, directly or through others. Any other move is one crossing, however far."
      </li>
      <li>
        "An ancestor is always older than its descendants, so a fork pushes any that are in its way."
      </li>
      <li>
        "When histories tie, one is drawn, and each fork shows every home that it could have had."
      </li>
      <li>
        "Give forks ranges of dates to see the best case. That's the fewest crossings of any dating "
        "that keeps those forks within their ranges, and the others where they are."
      </li>
      <li>
        "Recalibrate, in a fork's details, gives it a new date and scales every other fork and range to match."
      </li>
    </ul>
    <p>
      "The fewest crossings is a lower limit, and not a record of what happened. The examples are "
      "rough sketches, so don't cite their coasts or dates."
    </p>
    <h3>"Keys"</h3>
    <shortcuts.Sheet commands={commands.all}/>
    <p>
      "Arrow keys move the date or the land that has the focus, and go further with Shift. [ and ] turn a land."
    </p>
    <footer><button class="primary" on.click={on.close()}>"Close"</button></footer>
  </dialog.Dialog>
}
