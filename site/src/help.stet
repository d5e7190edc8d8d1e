// The dialog that explains the rules and the keys.
import widgets/dialog
import widgets/shortcuts
import ./keyboard

pub view Help(on.close) {
  <dialog.Dialog aria-label="How to park" class="help" on.close={on.close()}>
    <header>
      <h2>"How to park"</h2>
      <button on.click={on.close()}>"Close"</button>
    </header>
    <p>
      <strong>"Hover. "</strong>
      "Drag the ship anywhere, even out over the fence. The lit squares are its hull, and a car "
      "that it has caught has a yellow ring. Flying is free."
    </p>
    <p>
      <strong>"Tug. "</strong>
      "An arrow moves every car that has a square under the hull by one space, and those cars shunt "
      "whatever they meet. A chain of cars that ends at a lamppost or the fence stays put."
    </p>
    <p>
      <strong>"Land. "</strong>
      "The whole hull has to be inside the fence, and clear of cars and lampposts. Every car also "
      "needs a path of empty squares from one of its ends to the exit, with no diagonal steps. Once "
      "the hull is clear, green dots show the squares that lead there."
    </p>
    <p>
      <strong>"Score. "</strong>
      "Par or better earns three stars, up to three more tugs earns two, and any landing earns one."
    </p>
    <shortcuts.Sheet commands={keyboard.commands}/>
    <p>
      <strong>"Build. "</strong>
      "In Lots, choose Build a lot. Pick a tool and then a square, or drag a thing to move it. Land a "
      "test flight and save the lot, and Lots has a link to it that you can send. An edit keeps "
      "your test landing if it's out of the ship's way, and the same flight would still land."
    </p>
    <shortcuts.Sheet commands={keyboard.workshop_commands}/>
  </dialog.Dialog>
}
