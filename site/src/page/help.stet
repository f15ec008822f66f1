// The page's keys, and the dialog that explains them and the shop.
import icons { Icon }
import widgets/dialog
import widgets/shortcuts { Command }
import ../rules/pieces { Ink }
import ./state

type Action = pause | reprint | auto_pull | shoo | plate(Ink) | help

const commands: List<Command<Action>> = [
  Command { id: Action.pause, label: "Pause or play", keys: "p" },
  Command { id: Action.reprint, label: "Reprint every smeared tile", keys: "r" },
  Command { id: Action.auto_pull, label: "Turn Auto-pull on or off", keys: "a" },
  Command { id: Action.shoo, label: "Shoo the parrot", keys: "s" },
  Command { id: Action.plate(:cyan), label: "Hide or show cyan", keys: "c" },
  Command { id: Action.plate(:magenta), label: "Hide or show magenta", keys: "m" },
  Command { id: Action.plate(:yellow), label: "Hide or show yellow", keys: "y" },
  Command { id: Action.plate(:black), label: "Hide or show black", keys: "k" },
  Command { id: Action.help, label: "How it works", keys: "?" },
]

var listener = shortcuts.Listener()
var is_open = false

pub fn press_key(event: KeyEvent) {
  action = @listener.press(event, commands) else return
  match action {
    :pause => state.toggle_pause()
    :reprint => state.pull_all()
    :auto_pull => state.set_auto_pull(not state.shop.auto_pull.is_on)
    :shoo => _ = state.tap(:parrot)
    :plate(ink) => state.toggle_plate(ink)
    :help => @is_open = true
  }
}

pub view Help() {
  <button class="icon" aria-label="How it works" on.click={@is_open = true}>
    <Icon name={icons.circle_question_mark}/>
  </button>
  if @is_open {
    <dialog.Dialog class="help" aria-label="How the shop works" on.close={@is_open = false}>
      <h2 tabindex="-1" autofocus>"How the shop works"</h2>
      <p>
        "Each tile divides into four pieces, and prints only when all four have met in the rack. "
        "The gate lets a tile go only if it can reserve a bay for it, so nothing blocks the press."
      </p>
      <ul>
        <li>
          <b>"To print faster, "</b>
          "shorten the slowest belt or enlarge the rack. Drag their knobs."
        </li>
        <li>
          <b>"Wet ink smears. "</b>
          "It dries a little on a long belt, and a lot in a dryer, which holds back only the "
          "wet pieces. Click a belt to add one, drag it along, or click it to take it away."
        </li>
        <li>
          <b>"To mend a smear, "</b>
          "click it to pull its patch, or press Reprint to pull them all. They go in the spoils "
          "bin, and their cells are tinted until the reprints land. Those go to the front of the "
          "queue, so dry the ink first. A finished poster can be mended for 12 seconds, until "
          "it's carried off."
        </li>
        <li>
          <b>"Auto-pull "</b>
          "pulls each smeared tile as it lands, but not those that are already on the sheet. If a "
          "cell smears again and you haven't changed a belt or a dryer since, it leaves that "
          "smear, so that the poster still gets finished."
        </li>
        <li>
          <b>"The parrot "</b>
          "slows any belt that it sits on. Click it or its sign to send it home."
        </li>
        <li>
          <b>"To see the separations, "</b>
          "zoom in, or click an ink's name to hide it from the poster."
        </li>
        <li>
          <b>"To look around by keyboard, "</b>
          "tab to the shop. Then + and - zoom, the arrows move, and 0 shows it all."
        </li>
      </ul>
      <shortcuts.Sheet commands={commands}/>
      <footer>
        <button class="primary" on.click={@is_open = false}>"Back to the shop"</button>
      </footer>
    </dialog.Dialog>
  }
}
