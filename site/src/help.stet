// The dialog that explains the game.
import widgets/shortcuts
import ./keys
import ./paper { Paper }

pub view Help(on.close) {
  <Paper aria-labelledby="help-title" on.close={on.close()}>
    <h2 id="help-title" tabindex="-1" autofocus>"How to play"</h2>
    <p>
      "The molds have warped, but the dolls still have to go. Send them in as few nests as you can."
    </p>
    <div class="columns">
      <ol class="wide">
        <li><b>"Drag a doll onto a larger one,"</b> " or tap one and then the other."</li>
        <li>
          <b>"Turn her with the ring"</b>
          ", the wheel or the arrow keys, until none of her edge is red. "
          "The wall nudges her inward, and you can drag her too."
        </li>
        <li>
          <b>"Close her up."</b>
          " A doll holds just one other directly, "
          "so whoever is added to a nest goes in its innermost doll."
        </li>
        <li>
          <b>"Mind who's left over."</b>
          " A roomy doll may be someone else's only home. "
          "To take a doll out, press her name on the packing slip."
        </li>
        <li>
          <b>"Look in the notebook."</b>
          " A pair is marked Fits once she has cleared, and from then on she goes straight in. "
          "It's marked No way found if a whole turn, or Hint, finds none. "
          "The shelves show the marks of whoever you pick up, "
          "and the notebook says how few nests your Fits would allow."
        </li>
        <li>
          <b>"Press an entry there to try any pair,"</b>
          " even if they're in nests. Nobody moves until you close her up. "
          "She then brings all that she holds, and whoever was in that hollow comes out."
        </li>
        <li>
          <b>"Press Start afresh there to play a batch again."</b>
          " It asks first, and then empties every doll and wipes the batch's marks. "
          "That can't be undone, but your best score stays."
        </li>
      </ol>
      <div>
        <p>
          "Tab and Enter choose a doll, and Enter closes her up. The arrow keys also move around the notebook."
        </p>
        <shortcuts.Sheet commands={keys.all}/>
      </div>
    </div>
    <footer><button class="primary" on.click={on.close()}>"Back to the shelves"</button></footer>
  </Paper>
}
