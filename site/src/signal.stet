// Whether the page is hearing from the server, and what Stet itself says when it isn't.
import notices { Notice, Notices }
import tab
import ../../src/account
import ../../src/marks
import ./keeping

// A line that has died with no sign isn't noticed for about 40 seconds.
pub live is_lost = not tab.online or @is_unanswered

// Stet's notice can be dismissed on another screen, so this lasts until the server has answered.
var is_unanswered = false
live has_notice = notices.all.any(is_about_signal)

task follow_signal {
  restart on @has_notice

  if @has_notice {
    @is_unanswered = true
  } else if @is_unanswered {
    while not await is_in_reach() { await sleep(2s) }
    @is_unanswered = false
  }
}

pub fn is_in_reach() -> Bool {
  if not tab.online or Server.session_ended { return false }
  _ = await Server.account.me() catch _ { return false }
  true
}

fn is_about_signal(notice: Notice) -> Bool {
  notice.kind is :out_of_date and not notice.is_page_out_of_date
}

// Stet warns that an unanswered change may be lost. That isn't so of a tap that the device holds,
// and would have the operator tap again. Apart from a form, only owning up could be meant instead.
live doubts_are_needless = keeping.has_unanswered and Server.marks.wrong_truck.pending.is_empty()

fn is_doubt(notice: Notice) -> Bool {
  notice.kind is :uncertain | :unsaved_work | :saved | :saved_but_out_of_date
    and notice.form is none
    and notice.quote.is_empty()
}

// Stet also warns the next page of a try that a closed one left unanswered, and by then another tab
// may have sent that tap. So the device notes whether its last change was a kept tap.
const note_key = "last change was a kept tap"
var follows_kept_tap = Storage.get(:local, note_key) is not none

pub fn note_last_change(is_kept_tap: Bool) {
  _ = Storage.set(:local, note_key, if is_kept_tap { "" } else { none })
}

task use_up_note { note_last_change(is_kept_tap: false) }

task dismiss_doubts {
  restart on notices.all, @doubts_are_needless

  for notice in notices.all.filter(is_doubt) {
    // Only its words tell that warning from one that a press wasn't carried out.
    is_answered = @follows_kept_tap and notice.text.contains("before you left")
    if @doubts_are_needless or is_answered { notice.choose(:dismiss) }
  }
}

// Stet's own bar would cover a truck's line, and the board itself shows when it has no signal or a
// tap is slow. So this takes those notices, and gives them only to a screen reader.
pub view SpokenNotices() {
  <Notices status class="sr-only">
    view show(notice) {
      if is_about_signal(notice) or (notice.kind is :waiting and keeping.has_unanswered) {
        "{notice.text}"
      }
    }
  </Notices>
}
