// The keyboard's shortcuts, and the sheet that explains the toy.
import widgets/dialog { Dialog }
import widgets/shortcuts { Command, Listener }
import ../rules/parcel { wrapper_thickness }
import ./hand { Tool }
import ./state

type Action = pick_up(Tool) | pause | undo | redo | explain

const commands: List<Command<Action>> = [
  Command { id: :pick_up(:look), label: "Look", keys: "l" },
  Command { id: :pick_up(:country), label: "Draw a country", keys: "c" },
  Command { id: :pick_up(:road), label: "Lay a road", keys: "r" },
  Command { id: :pick_up(:send), label: "Send a parcel", keys: "s" },
  Command { id: :pick_up(:drop), label: "Drop a piece", keys: "d" },
  Command { id: :pick_up(:erase), label: "Erase", keys: "e" },
  Command { id: :pause, label: "Pause or play", keys: "p" },
  Command { id: :undo, label: "Undo", keys: "mod+z" },
  Command { id: :redo, label: "Redo", keys: "mod+shift+z" },
  Command { id: :explain, label: "Show this sheet", keys: "?" },
]

var listener = Listener()
var is_open = false

pub fn open() { @is_open = true }

pub fn press(event: KeyEvent) {
  chosen = @listener.press(event, commands) else return
  hand.interrupt()
  match chosen {
    :pick_up(tool) => hand.pick_up(tool)
    :pause => state.toggle_pause()
    :undo => state.undo_change()
    :redo => state.redo_change()
    :explain => open()
  }
}

pub view Help() {
  if not @is_open { return }

  <Dialog class="help" aria-label="Messages inside messages" on.close={@is_open = false}>
    <h2 tabindex="-1" autofocus>"Messages inside messages"</h2>
    <p>
      "A country puts its own wrapper around each parcel that comes in, and takes it off as the "
      "parcel leaves. Networks do the same with headers, and call it " <b>"encapsulation"</b> "."
    </p>
    <p>
      "A wrapper is addressed to the town where its country's job ends. Junctions read only the "
      "outermost one, just as a "
      <b>"router"</b>
      " forwards a VPN's packets without looking inside."
    </p>
    <p>
      "A letter is 1 thick, and a wrapper is {wrapper_thickness}. The most that a road takes is its "
      <b>"MTU"</b> ". A thicker parcel is cut into pieces, each with all the wrappers, which is "
      <b>"fragmentation"</b>
      ". They wait for each other at the next town, for "
      <b>"reassembly"</b> "."
    </p>
    <p>
      "A piece is numbered by its letters' places in the message, counting spaces, so HELLO THERE "
      "may split into 1–7 and 8–11. The numbers put the pieces back in order, however they arrive. "
      "If you drop one, the town that it left sends a copy, which is " <b>"retransmission"</b> "."
    </p>
    <p>
      "Dropped the wrong one? With Drop in hand, Put back takes back your latest drop. It's greyed "
      "out once the copy is made, or while other pieces are in the way, so it helps to pause."
    </p>
    <p>"Try drawing a country around a busy town, and watch what happens to its roads."</p>
    <shortcuts.Sheet commands={commands}/>
    <footer><button class="primary" on.click={@is_open = false}>"Close"</button></footer>
  </Dialog>
}
