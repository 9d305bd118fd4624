// The keyboard's shortcuts, and the dialog that explains the table.
import icons { Icon }
import page
import widgets/dialog
import widgets/shortcuts
import ./desk
import ./world { Command }
import ./yarn { Yarn }

live keys: List<shortcuts.Command<Command>> = [
  shortcuts.Command { id: Command.play_or_pause, label: "Unravel, or pause", keys: "p" },
  shortcuts.Command { id: Command.mend, label: "Mend a stall", keys: "m" },
  shortcuts.Command { id: Command.choose_tool(:thread), label: "Thread", keys: "t" },
  shortcuts.Command { id: Command.choose_tool(:spool), label: "Spool", keys: "s" },
  shortcuts.Command { id: Command.choose_tool(:snip), label: "Snip", keys: "x" },
  shortcuts.Command { id: Command.undo, label: "Undo on the chart", keys: "mod+z" },
]
  + Yarn.all.map(color => shortcuts.Command {
    id: Command.choose_color(color),
    label: color.label,
    keys: "{Int(color) + 1}",
  })

var listener = shortcuts.Listener()

pub fn hear(event: KeyEvent) {
  // A list counts as a text field, since a letter chooses from it. A closed one has to give up the
  // shortcuts' keys, even with Shift. `:is` lets a browser that has no `:open` read the selector.
  var key = event
  if event.in_text_field and page.exists("select:focus:not(:is(:open))") {
    key.in_text_field = false
    unshifted = shortcuts.keys_of(KeyEvent { ..key, shift: false })
    if @keys.any(shortcut => shortcut.keys == unshifted) { event.prevent_default() }
  }

  if @listener.press(key, @keys) is some(command) { desk.send(command) }
}

pub view HelpButton() {
  var is_open = false

  <button class="ghost icon" aria-label="Help" data-tip="How it works" on.click={@is_open = true}>
    <Icon name={icons.circle_question_mark}/>
  </button>
  if @is_open {
    <dialog.Dialog class="help" aria-label="How it works" on.close={@is_open = false}>
      // With the focus on Close, a low window would open this scrolled to its end.
      <h2 tabindex="-1" autofocus>"How it works"</h2>
      <p>
        "The old sweater comes apart from the neck down. The new one is knitted from the hem up, and the needles take only the color that its chart calls for next. What's left over becomes the scarf."
      </p>
      <p>
        "Each brass ring is a junction. It sends a stitch toward the needles if it will be wanted soon, and otherwise to a spool. A spool holds 2,500 stitches, and gives back the newest first."
      </p>
      <p>
        <strong>"Paint"</strong>
        " on the chart, anywhere that the needles aren't about to reach. "
        <strong>"Drag"</strong>
        " from a ring or a spool to draw a thread. "
        <strong>"Scroll"</strong>
        " or pinch to look closer. When everything stalls, or the needles have waited a minute, the table shows where a spool or a shortcut would help."
      </p>
      <p>
        <strong>"Fill"</strong>
        " gives the chosen yarn to the patch of one color that you press. "
        <strong>"Swap"</strong>
        " makes the color that you press and the chosen yarn trade places all over. Both are beside the brushes, and green dots mark what they would change. When the pattern is short, "
        <strong>"Match my yarn"</strong>
        " keeps the picture, and gives it the colors that leave it least short."
      </p>
      <p>
        <strong>"Mirror"</strong>
        " paints both sides at once. While that switch is on, a line runs down the middle of the chart, and a brush or a Fill also colors the matching stitches on the other side of it."
      </p>
      <p>
        <strong>"With no mouse,"</strong>
        " Tab to the table. The arrows move a crosshair, finely with Shift. Hold Space to press or drag, and zoom with + and −."
      </p>
      <shortcuts.Sheet commands={@keys}/>
      <footer><button class="primary" on.click={@is_open = false}>"Close"</button></footer>
    </dialog.Dialog>
  }
}
