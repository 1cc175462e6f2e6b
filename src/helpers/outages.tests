// Puts the server out of a tab's reach, and brings it back.
import test_tabs { BrowserTab }
import server/scenarios { TestClient, becomes_true, wait }
import ./board_screen { shift_times, strip }

// The device knows when it has no signal. A dead line takes each call, and never answers.
pub type Outage = no_signal | server_down | dead_line

pub fn Outage.begin(self, tab: BrowserTab) {
  match self {
    :no_signal => tab.set_network(:offline)
    :server_down => scenarios.kill()
    :dead_line => tab.set_network(:lost_request(100_000), only: "/_calls/", optional: true)
  }
}

pub fn Outage.end(self, tab: BrowserTab) {
  if self is :server_down { scenarios.start([]) } else { tab.set_network(:ok) }
}

pub fn with_no_signal(operator: TestClient) -> BrowserTab {
  tab = operator.open_tab("/")
  tab.set_network(:offline)
  tab
}

// Brings the signal back, and waits until the kept taps have gone.
pub fn get_through(tab: BrowserTab) {
  tab.set_network(:ok)
  expect becomes_true(
    1m,
    () => not strip(tab).contains("waiting") and not shift_times(tab).starts_with("No signal"),
  )
  wait(3s)
}
