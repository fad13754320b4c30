import icons { Icon }
import widgets/dialog
import widgets/shortcuts
import ./commands

pub view Help() {
  var is_open = false

  <button class="ghost icon" aria-label="How to play" on.click={@is_open = true}>
    <Icon name={icons.circle_question_mark}/>
  </button>
  if @is_open {
    <dialog.Dialog class="help" aria-label="How the railway works" on.close={@is_open = false}>
      <h2 tabindex="-1" autofocus>"How the railway works"</h2>
      <p>
        "Two cars share one rope over a pulley at the summit. Fill the upper car with water, " "and as it rolls down it hauls the piano up by just the same distance."
      </p>
      <ol>
        <li>
          <b>"Shape the track. "</b>
          "A car pulls harder on a steeper slope. " "Both cars use every slope, so a drop that helps the tank now is a climb for the piano later."
        </li>
        <li>
          <b>"Load the water. "</b>
          "With too little the piano stalls, and with too much it hits the buffers."
        </li>
        <li>
          <b>"Place trips. "</b>
          "Each dumps water as the tank passes, which weakens its pull for the rest of the run."
        </li>
        <li>
          <b>"Read the pulls. "</b>
          "The cars gain speed where the graph is shaded blue, and lose it where it's red. " "You want the blue first, and then nearly as much red. Point at a graph to see where both cars are."
        </li>
      </ol>
      <p>
        "A delivery earns a star for each goal that it meets, and every mountain has a plan that earns all three."
      </p>
      <h3>"The survey"</h3>
      <p>
        "Switch on Survey, which costs no stars, and every slider and post gets a strip. "
        "It shows what each setting would do if you changed nothing else: "
        "a thin line stalls, stripes crash, and a solid green block delivers. "
        "The ranges that deliver are listed under each slider, and under the picture for the post that you hold or Tab to."
      </p>
      <p>
        "After a stall or a crash, the foreman tries every single change, and names the best. "
        "If that's a post, it's marked in the picture with its number. "
        "With the survey on he gives the setting too, and “Try it” makes that change, which Undo takes back. "
        "He rounds liters that deliver to the next multiple of 10 L, for a little to spare, unless that figure wouldn't deliver. "
        "You can still set any whole number yourself."
      </p>
      <h3>"Keys"</h3>
      <p>
        "Tab to a post or a graph, and use the arrow keys. Hold Shift for larger steps. "
        "Reaching a post shows where the tank is as the piano passes it, just as holding it does."
      </p>
      <shortcuts.Sheet commands={commands.all}/>
      <footer>
        <button class="primary" on.click={@is_open = false}>"Back to the mountain"</button>
      </footer>
    </dialog.Dialog>
  }
}
