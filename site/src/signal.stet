// Whether the server is in reach.
import notices { Notice }
import tab
import ../../src/account

// A line that has died with no sign isn't noticed for about 40 seconds.
pub live is_lost = not tab.online or @is_unanswered

// Stet's notice can be dismissed on another screen, so this lasts until the server has answered.
var is_unanswered = false
live has_notice = notices.all.any(is_about_signal)

task follow_signal {
  restart on @has_notice

  if @has_notice {
    @is_unanswered = true
  } else if @is_unanswered {
    while not await is_in_reach() { await sleep(2s) }
    @is_unanswered = false
  }
}

pub fn is_in_reach() -> Bool {
  if not tab.online or Server.session_ended { return false }
  _ = await Server.account.me() catch _ { return false }
  true
}

pub fn is_about_signal(notice: Notice) -> Bool {
  notice.kind is :out_of_date and not notice.is_page_out_of_date
}
