// The one notice of the taps that were lost or refused, and of kept ones that added nothing. It
// names each truck and stays until it's dismissed, since the operator may have tapped others and
// looked away by the time that the server answers.
import browser
import calls { CallError }
import locale
import ../../src/kept_taps { Refusal }
import ./keeping

// The taps that failed in one way. A truck is in `trucks` once for each.
data Loss { is_uncertain: Bool, why: Text, trucks: List<Text> }

var losses: List<Loss> = []  // newest first
var measured_height = 0.0

// Oldest first.
live answered = keeping.taps
  .filter(tap => tap.progress is :refused(_, _) | :repeated(_))
  .sorted_by(tap => (tap.made_at, tap.truck[..]))

// A long notice scrolls, so the repeats, which need nothing done, come last.
live paragraphs = Refusal.all.filter_map(why => refusal_words(@answered, why))
  + @losses.map(loss => words(loss))
  + repeat_words(@answered)

// In pixels, so that the strip can stay below the notice as the page scrolls.
pub live height = if @paragraphs.is_empty() { 0.0 } else { @measured_height }

pub fn report(truck: Str, error: CallError) {
  (is_uncertain, why) = (error.kind is :uncertain, error.message)
  var loss = Loss { is_uncertain, why, trucks: [] }
  if @losses.find_where(it => it.is_uncertain == is_uncertain and it.why == why) is some(i) {
    loss = @losses.remove(i)
  }

  loss.trucks.push(truck)
  @losses.insert(0, loss)
}

pub view LostTaps() {
  if not @paragraphs.is_empty() {
    <div class="lost-taps" role="alert" on.mount={measure(element)}>
      <div class="words">
        for i, paragraph in @paragraphs key i { <p>{paragraph}</p> }
      </div>
      <button on.click={dismiss()}>"Dismiss"</button>
    </div>
  }
}

fn dismiss() {
  @losses = []
  for id in @answered.map(tap => tap.id) { keeping.forget(id) }
}

fn measure(element: HTMLElement) {
  ResizeObserver(_ => @measured_height = element.get_bounding_client_rect().height).observe(element)
}

fn words(loss: Loss) -> Text {
  var taps = Map<Text, Int>()
  for truck in loss.trucks { taps.get_or_insert(truck, 0) += 1 }
  names = taps.map((truck, count) => if count == 1 { truck } else { "{truck} ({count} taps)" })
  "{locale.list(names)} {outcome(loss.is_uncertain, names.size)}. {loss.why}"
}

// This names each kept tap that was refused for that reason.
fn refusal_words(taps: [keeping.Tap], why: Refusal) -> Text? {
  names = taps.filter_map(tap => {
    :refused(at, reason) = tap.progress else return none
    if reason == why { tap_name(tap, at) } else { none }
  })

  if names.is_empty() { return none }
  "{locale.list(names)} {outcome(false, names.size)}. {explanation(why)}"
}

// One paragraph, unless there are no repeats.
fn repeat_words(taps: [keeping.Tap]) -> List<Text> {
  names =
    taps.filter_map(tap => if tap.progress is :repeated(at) { tap_name(tap, at) } else { none })
  match names {
    [] => []
    [name] => ["{name} was already marked. Your tap added nothing."]
    else => ["{locale.list(names)} were already marked. Your taps added nothing."]
  }
}

fn tap_name(tap: keeping.Tap, at: Moment) -> Text {
  "{tap.truck} ({locale.moment_date(at, :short_weekday)} {locale.moment_time(at)})"
}

table explanation(why: Refusal) -> Str {
  :too_old       => "A tap can't wait 12 hours or more."
  :other_station => "You no longer work at that station."
  :no_shift      => "No shift was running then."
  :no_such_truck => "There's no such truck."
}

table outcome(is_uncertain: Bool, trucks: Int) -> Str {
  true  | _ => "may not have been marked"
  false | 1 => "wasn't marked"
  false | _ => "weren't marked"
}
