// Whether the page is hearing from the server.
import notices { Notice }
import tab
import ./keeping

// A line that has died with no sign isn't noticed for about 40 seconds.
pub live is_lost = not tab.online or notices.all.any(is_about_signal)

fn is_about_signal(notice: Notice) -> Bool {
  notice.kind is :out_of_date and not notice.is_page_out_of_date
}

// Stet's own bar would cover a truck's line, and the board itself shows when it has no signal or a
// tap is slow. So this takes those notices, and gives them only to a screen reader.
pub view SpokenNotices() {
  <notices.Notices status class="sr-only">
    view show(notice) {
      if is_about_signal(notice) or (notice.kind is :waiting and keeping.has_unanswered) {
        "{notice.text}"
      }
    }
  </notices.Notices>
}
