// The dialog in which to choose another mountain, or to give up on this one.
import widgets/dialog
import ./mountain { MountainNumber, mountain_count }
import ./session

pub view RestartDialog(on.close) {
  var number: MountainNumber? = 1 + Random.below(mountain_count)
  live is_under_way = session.ending is none and not session.diary.is_empty()

  fn start() {
    session.start(@number else return)
    on.close()
  }

  fn give_up() {
    session.give_up()
    on.close()
  }

  <dialog.Dialog aria-label="Start a new drive" on.close={on.close()}>
    <form on.submit={start()}>
      <h2>"Start a new drive"</h2>
      <label>
        "Mountain number"
        <input aria-label="Mountain number" inputmode="numeric" required value={edit @number}/>
        <small>
          "From 1 to {mountain_count}. A friend who picks the same number gets the same rock."
        </small>
      </label>
      if @is_under_way {
        <p class="alert warning">
          <span>
            "This ends your drive at {session.book.face} m. You can also "
            <button type="button" class="link" on.click={give_up()}>
              "stop and see the true rock"
            </button>
            "."
          </span>
        </p>
      }
      <footer>
        <button type="button" on.click={on.close()}>"Cancel"</button>
        <button class="primary">"Start"</button>
      </footer>
    </form>
  </dialog.Dialog>
}
