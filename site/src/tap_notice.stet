// The one notice of the taps that didn't mark their truck, or may not have: those that were lost or
// refused, and kept ones that were repeats. It names each truck and stays until it's dismissed,
// since the operator may have tapped others and looked away by the time that the server answers.
import browser
import calls { CallError }
import locale
import ../../src/kept_taps { Refusal }
import ./keeping { Tap }

type Outcome = unmarked | uncertain | repeated

// The taps that ended in one way.
data Paragraph { names: List<Text>, outcome: Outcome, why: Text }

// The taps that the device doesn't hold, newest first. These name a truck once for each tap.
var losses: List<Paragraph> = []
var measured_height = 0.0

// The kept taps that the server has answered, oldest first.
live answered = keeping.taps
  .filter(tap => tap.progress is :refused(_, _) | :repeated(_))
  .sorted_by(tap => (tap.made_at, tap.truck[..]))

// A long notice scrolls, so the repeats, which need nothing done, come last.
live paragraphs = (
  Refusal.all.map(why => refusals(@answered, why))
    + @losses.map(loss => Paragraph { ..loss, names: with_counts(loss.names) })
    + [repeats(@answered)]
).filter(paragraph => not paragraph.names.is_empty())

// In pixels, so that the strip can stay below the notice as the page scrolls.
pub live height = if @paragraphs.is_empty() { 0.0 } else { @measured_height }

pub fn report_loss(truck: Str, error: CallError) {
  outcome: Outcome = if error.kind is :uncertain { :uncertain } else { :unmarked }
  var loss = Paragraph { names: [], outcome, why: error.message }
  if @losses.find_where(it => it.outcome == outcome and it.why == error.message) is some(i) {
    loss = @losses.remove(i)
  }

  loss.names.push(truck)
  @losses.insert(0, loss)
}

pub view TapNotice() {
  if not @paragraphs.is_empty() {
    <div class="tap-notice" role="alert" on.mount={measure(element)}>
      <div class="words">
        for i, paragraph in @paragraphs key i { <p>{paragraph.words()}</p> }
      </div>
      <button on.click={dismiss()}>"Dismiss"</button>
    </div>
  }
}

fn dismiss() {
  @losses = []
  for id in @answered.map(tap => tap.id) { keeping.forget(id) }
}

fn measure(element: HTMLElement) {
  ResizeObserver(_ => @measured_height = element.get_bounding_client_rect().height).observe(element)
}

fn Paragraph.words(self) -> Text {
  "{locale.list(@names)} {verb(@outcome, @names.size)}. {@why}"
}

table verb(outcome: Outcome, names: Int) -> Str {
  :uncertain | _ => "may not have been marked"
  :unmarked  | 1 => "wasn't marked"
  :unmarked  | _ => "weren't marked"
  :repeated  | 1 => "was already marked"
  :repeated  | _ => "were already marked"
}

fn refusals(taps: [Tap], why: Refusal) -> Paragraph {
  names = taps.filter_map(tap => {
    if tap.progress is :refused(at, reason) and reason == why { with_time(tap, at) } else { none }
  })

  Paragraph { names, outcome: :unmarked, why: explanation(why) }
}

table explanation(why: Refusal) -> Str {
  :too_old       => "A tap can't wait 12 hours or more."
  :other_station => "You no longer work at that station."
  :no_shift      => "No shift was running then."
  :no_such_truck => "There's no such truck."
}

fn repeats(taps: [Tap]) -> Paragraph {
  names =
    taps.filter_map(tap => if tap.progress is :repeated(at) { with_time(tap, at) } else { none })
  why = if names.size == 1 { "Your tap added nothing." } else { "Your taps added nothing." }
  Paragraph { names, outcome: :repeated, why }
}

fn with_time(tap: Tap, at: Moment) -> Text {
  "{tap.truck} ({locale.moment_date(at, :short_weekday)} {locale.moment_time(at)})"
}

// This names each truck once.
fn with_counts(trucks: [Text]) -> List<Text> {
  var taps = Map<Text, Int>()
  for truck in trucks { taps.get_or_insert(truck, 0) += 1 }
  taps.map((truck, count) => if count == 1 { truck } else { "{truck} ({count} taps)" })
}
