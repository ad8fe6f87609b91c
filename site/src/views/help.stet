// The help, which lies over the page.
import widgets/dialog
import widgets/shortcuts
import ../commands

pub view Help() {
  <dialog.Dialog aria-label="Help" on.close={commands.show_help(false)}>
    <div class="stack">
      <h2 tabindex="-1" autofocus>"Why is one end packed?"</h2>
      <p>
        "Each rider adds up three things for every door: the walk to it now, the walk from it to their exit later, and the crowd that they expect. They weigh those in their own way, and take the cheapest door."
      </p>
      <p>
        "People get off first, and then on, one at a time. A door's light goes out when it's done, and the train waits for the last. The gold on the floor shows where people have waited."
      </p>
      <p>
        "Point at a staircase or the end of a passage to see who's bound for it, and drag it to move them. Click a platform to look closer, and then a rider to see why they chose as they did."
      </p>
      <h2>"Aren't the cars just too small?"</h2>
      <p>
        "Turn on Small cars in a line's panel, and its cars hold 14 instead of 18. They're slimmer, with white ends. One that has more than 14 aboard takes nobody on, and changes once it's down to 14. With well-placed stairs, small cars can beat big ones."
      </p>
      <h2>"Did my move help?"</h2>
      <p>
        "Compare sends the very same people through two layouts, and reports what became of them. Now is the one that's drawn. Before is the opening one, until you press Keep as Before. Each starts empty, people set out for 150 seconds, and it runs until they're all out."
      </p>
      <p>
        "Go on editing, and it runs again. The map carries on as it would have. Under it, those who are cut off were left with no route, or went with a line or a passage that you closed."
      </p>
      <shortcuts.Sheet commands={commands.all}/>
      <button class="primary" on.click={commands.show_help(false)}>"Back to the trains"</button>
    </div>
  </dialog.Dialog>
}
