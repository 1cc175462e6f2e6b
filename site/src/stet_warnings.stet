// Silences those of Stet's own warnings that would mislead an operator, or cover a truck's line.
//
// Stet warns that a change which got no answer may not have been saved. That isn't so of a tap that
// the device holds, and would have the operator tap again. So it's dismissed in two cases:
// - While the device holds a tap that has had no answer.
// - On a new page, if it's about a try that a closed page left unanswered, and that tap has since
//   got through. Another tab may have sent it, so the device may hold no tap by then.
//
// The second case is told by a flag on the device. It's set when the server answers for a kept tap,
// and each page reads it and clears it as it opens. Owning up clears it too, since that's an
// operator's only other change outside a form, and a warning about it has to be seen.
import notices { Notice, Notices }
import ../../src/marks
import ./keeping
import ./signal

const flag_key = "last change was a kept tap"
var opened_after_kept_tap = Storage.get(:local, flag_key) is not none

task use_up_flag { clear_flag() }

pub fn after_kept_tap() { _ = Storage.set(:local, flag_key, "") }
pub fn before_owning_up() { clear_flag() }
fn clear_flag() { _ = Storage.set(:local, flag_key, none) }

live only_taps_are_unanswered =
  keeping.has_unanswered and Server.marks.wrong_truck.pending.is_empty()

task dismiss_warnings_about_taps {
  restart on notices.all, @only_taps_are_unanswered

  for notice in notices.all.filter(is_about_a_save) {
    // Only its words tell that warning from one that a press wasn't carried out.
    is_about_sent_tap = @opened_after_kept_tap and notice.text.contains("before you left")
    if @only_taps_are_unanswered or is_about_sent_tap { notice.choose(:dismiss) }
  }
}

// This leaves out a form's, which can't be about a tap.
fn is_about_a_save(notice: Notice) -> Bool {
  notice.kind is :uncertain | :unsaved_work | :saved | :saved_but_out_of_date
    and notice.form is none
    and notice.quote.is_empty()
}

// Stet's own bar would cover a truck's line, and the board itself shows when it has no signal or a
// tap is slow. So this takes those notices, and gives them only to a screen reader.
pub view SpokenNotices() {
  <Notices status class="sr-only">
    view show(notice) {
      if signal.is_about_signal(notice) or (notice.kind is :waiting and keeping.has_unanswered) {
        "{notice.text}"
      }
    }
  </Notices>
}
