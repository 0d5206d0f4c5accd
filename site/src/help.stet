// The dialog that explains the game.
import widgets/dialog
import ./badge { Badge }
import ./letters { capitals }

pub view Help(on.close) {
  <dialog.Dialog class="help" aria-label="How to play" on.close={on.close()}>
    // Otherwise the focus would start on the button, and take the dialog to its end.
    <h2 tabindex="-1" autofocus>"How to play"</h2>
    <p>
      "Put a word in every pool, and get the water from the bathtub to the sea. Wherever two streams meet, "
      <strong>"all their letters make one longer word."</strong>
    </p>
    <p class="sum"><Word text="tea"/> "+" <Word text="rip"/> "→" <Word text="pirate"/></p>
    <p>"A " <strong>"sandbar"</strong> " takes out the letter that it shows."</p>
    <p class="sum">
      <Word text="tea"/>
      "+"
      <Word text="rip"/> <span class="sandbar">"−I"</span>
      "→"
      <Word text="taper"/>
    </p>
    <p>
      "Dark words are fixed. The rest are yours, upstream or down, and any words that add up will do. A dry junction shows which letters are "
      <span class="missing">"missing"</span>
      " from its streams, and which they bring that are "
      <span class="left-over">"left over"</span>
      "."
    </p>
    <p><strong>"Check"</strong> " marks your words, and gives no letter away."</p>
    <ul>
      <li>
        <Badge mark={:on_course}/>
        <span><strong>"On course"</strong> " words can all reach the sea together."</span>
      </li>
      <li>
        <Badge mark={:clash}/>
        <span>"A " <strong>"clash"</strong> " can reach it, but not with those."</span>
      </li>
      <li>
        <Badge mark={:dead_end}/>
        <span>"A " <strong>"dead end"</strong> " never can, so its pool remembers it."</span>
      </li>
    </ul>
    <p>"Once the water reaches the sea, pick any of your words to see what else could go there."</p>
    <p class="wide-only">
      "Type into the ringed pool. "
      <kbd>"Enter"</kbd>
      " goes to the next, the arrow keys move about, and "
      <kbd>"Esc"</kbd> " empties a pool."
    </p>
    <button class="primary" on.click={on.close()}>"Pull the plug"</button>
  </dialog.Dialog>
}

view Word(text: Str) {
  <span class="word" role="img" aria-label={text}>
    for place, letter in capitals(text) key place { <b>{letter}</b> }
  </span>
}
