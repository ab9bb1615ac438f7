import widgets/dialog
import widgets/shortcuts
import ./dialogs
import ./keys

pub view Help() {
  <dialog.Dialog class="help" aria-label="Rules" on.close={dialogs.close()}>
    <header>
      <h2>"By order of the farmers"</h2>
      <button on.click={dialogs.close()}>"Close"</button>
    </header>
    <ol>
      <li>
        <strong>"Get the bill down to what's in the treasury. "</strong>
        "Each wind takes a day, and you have until tax day."
      </li>
      <li>
        <strong>"Each shaded field is billed once, "</strong>
        "however many islands are over it. Lakes are free. "
        "A shadow has its island's color, and is striped where islands overlap."
      </li>
      <li>
        <strong>"Only sunlit sails catch the wind. "</strong>
        "An island stays put if a higher one is over its sail when you call the wind. "
        "On the land, a bright token marks a sunlit sail, and a dark one a shaded sail."
      </li>
      <li>
        <strong>"No wind may carry an island off the map."</strong>
      </li>
      <li>
        <strong>"It can always be done. "</strong>
        "The royal navigator flies each land first, and the treasury holds what that flight cost."
      </li>
    </ol>
    <p>
      "You win a crown for paying, one for being as quick as the navigator, and one for taking no hints. Undo is free."
    </p>
    <p>
      "Point at a wind, or tab to it, to see in dotted lines where it would leave the shadow and each sail."
    </p>
    <p>"Call a wind with its button, by swiping across the picture, or with these keys."</p>
    <shortcuts.Sheet commands={keys.commands}/>
  </dialog.Dialog>
}
