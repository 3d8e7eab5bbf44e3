// A dialog that explains the world, and lists its keys.
import widgets/dialog
import widgets/shortcuts
import ./keys

pub view Guide(on.close) {
  <dialog.Dialog class="guide" aria-label="How it works" on.close={on.close()}>
    <h2 tabindex="-1" autofocus>"How it works"</h2>
    <div class="sides">
      <div>
        <p>
          "A driver who has stopped is slow to start again, so a jammed road carries fewer cars "
          "than a full, moving one. Each meter counts the cars just past its ramp, and admits "
          "fewer while there are more than its target. If its own queue reaches the street, it "
          "has to open up anyway."
        </p>
        <p>
          "Set a “Wait limit”, and a meter whose first car has waited that long goes straight to "
          "its top rate of six cars a minute. Some cars will still wait longer. A long queue takes "
          "time to clear, and while the road ahead is over the target, a meter holds back unless "
          "its queue is in the street."
        </p>
        <p>
          "Both cities have the same drivers, who leave at the same moments. Whatever you change, "
          "the rush is replayed from its start with your change in place."
        </p>
        <p>
          "One rush is largely luck, so “The whole week” runs ten and adds them up. Press “Keep as "
          "before” there, change the city, and the week tells you whether that helped."
        </p>
        <h3>"Things to try"</h3>
        <ul>
          <li>"Follow a driver who's stuck at a red light, and see who gets home first."</li>
          <li>"Switch off the meter on one busy ramp."</li>
          <li>
            "Meters lose most evenings in “One office park”. Can you draw ramps so that they win?"
          </li>
        </ul>
        <p class="muted">"It's a toy, which exaggerates. Real meters gain far less."</p>
      </div>
      <shortcuts.Sheet commands={keys.commands}/>
      <section>
        <h3>"In a picture, which Tab reaches"</h3>
        <shortcuts.Sheet commands={keys.picture_commands}/>
      </section>
    </div>
    <footer><button on.click={on.close()}>"Done"</button></footer>
  </dialog.Dialog>
}
