// Whether the page is hearing from the server, and what Stet itself says when it isn't.
import notices { Notice, Notices }
import tab
import ../../src/marks
import ./keeping

// A line that has died with no sign isn't noticed for about 40 seconds.
pub live is_lost = not tab.online or notices.all.any(is_about_signal)

fn is_about_signal(notice: Notice) -> Bool {
  notice.kind is :out_of_date and not notice.is_page_out_of_date
}

// Stet warns that an unanswered change may be lost. That isn't so of a tap that the device holds,
// and would have the operator tap again. Apart from a form, only owning up could be meant instead.
live doubts_are_needless = keeping.has_unanswered and Server.marks.wrong_truck.pending.is_empty()

fn is_doubt(notice: Notice) -> Bool {
  notice.kind is :uncertain | :unsaved_work | :saved | :saved_but_out_of_date
    and notice.form is none
    and notice.quote.is_empty()
}

task dismiss_doubts {
  run while @doubts_are_needless
  restart on notices.all

  for notice in notices.all.filter(is_doubt) { notice.choose(:dismiss) }
}

// Stet's own bar would cover a truck's line, and the board itself shows when it has no signal or a
// tap is slow. So this takes those notices, and gives them only to a screen reader.
pub view SpokenNotices() {
  <Notices status class="sr-only">
    view show(notice) {
      if is_about_signal(notice) or (notice.kind is :waiting and keeping.has_unanswered) {
        "{notice.text}"
      }
    }
  </Notices>
}
