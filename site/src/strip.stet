// The strip above the trucks, which tells an operator how their last tap went.
import locale
import ../../share/steps { Station }
import ../../src/marks { Receipt }
import ./keeping
import ./owning_up { OwnUpDialog }
import ./signal
import ./tap_notice

var answer: Text? = none

action tell(words: Text) {
  restart if running

  @answer = words
  await sleep(4m)
  @answer = none
}

pub fn tell_of_receipt(truck: Str, receipt: Receipt) { tell(receipt_words(truck, receipt)) }

pub fn tell_of_kept_taps(sent: Int) {
  tell("{sent.with_noun("kept tap", "kept taps")} got through.")
}

// This keeps its height whatever it says, so that the trucks below don't move.
pub view Strip(station: Station, is_running: Bool) {
  live own_marks = Server.marks.own_recent()
  live waiting = keeping.waiting.size
  var is_owning_up = false

  <div
    class="strip"
    class.answered={@answer is not none or @waiting > 0}
    style.--notice-height="{tap_notice.height}px"
  >
    <p role="status">
      match (@answer, station) {
        _ if @waiting > 0 => "{@waiting.with_noun("tap", "taps")} waiting for a signal."
        _ if signal.is_lost => "No signal. Keep tapping, and each tap will be sent later."
        (some(words), _) => "{words}"
        (none, :face) if not is_running => "Nothing can be loaded until the foreman starts a shift."
        (none, :face) => "Tap a truck as it leaves the face."
        (none, :tip(point)) => "Tap a truck as it arrives at the {point.name}."
      }
    </p>
    if @own_marks?.is_empty() == false and not keeping.keeps_new_taps {
      <button on.click={@is_owning_up = true}>"Wrong truck?"</button>
    }
  </div>
  if @is_owning_up and @own_marks is some(own_marks) {
    <OwnUpDialog
      own_marks={own_marks}
      on.sent={
        tell(queried_words(value))
        @is_owning_up = false
      }
      on.close={@is_owning_up = false}
    />
  }
}

fn receipt_words(truck: Str, receipt: Receipt) -> Text {
  Receipt { is_new, step, by, at, .. } = receipt
  time = locale.moment_time(at)
  if not is_new {
    return "{by} already marked {truck} at {time}, so your tap added nothing."
  }

  match step {
    :loaded => "{truck} marked as loaded at {time}."
    :tipped(_) => "{truck} marked as arrived at {time}."
    else => queried_words(truck)
  }
}

fn queried_words(truck: Str) -> Text { "{truck} has gone to the foreman as a query." }
