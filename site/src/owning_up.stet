// An operator picks one of their recent marks, and says that it was the wrong truck.
import locale
import widgets/dialog
import ../../src/marks { OwnMark }
import ./stet_warnings

// The list changes as marks run out or are followed, so picking one asks before it sends anything.
// `on.sent` is given the truck's name.
pub view OwnUpDialog(own_marks: List<OwnMark>, on.sent: Text, on.close) {
  fn own_up(take mark: OwnMark) {
    is_sure = await dialog.confirm(
      "Did you tap {mark.truck} by mistake at {locale.moment_time(mark.at)}?",
      detail: "That load will go to the foreman as a query. Then tap the truck that you meant, if you haven't yet.",
      accept: "Yes, wrong truck",
    )

    if not is_sure { return }
    stet_warnings.before_owning_up()
    await Server.marks.wrong_truck(mark.load_id)
    await on.sent(mark.truck)
  }

  <dialog.Dialog aria-label="Your recent marks" on.close={on.close()}>
    <div class="stack">
      <h2>"Which was the wrong truck?"</h2>
      if own_marks.is_empty() {
        <p>"None of your marks can be queried now. Ask the foreman to put it right."</p>
      }
      <ul>
        for mark in own_marks {
          <li><button on.click={await own_up(mark)}>{label(mark)}</button></li>
        }
      </ul>
      <button on.click={on.close()}>"Close"</button>
    </div>
  </dialog.Dialog>
}

fn label(mark: OwnMark) -> Text {
  direction = if mark.step.is_loading() { "out" } else { "in" }
  "{mark.truck}, marked {direction} at {locale.moment_time(mark.at)}"
}
