// The one notice of the taps that didn't get through. It names each truck and stays until it's
// dismissed, since the operator may have tapped others and looked away by the time that the page
// gives up on a bad signal.
import browser
import calls { CallError }
import locale

// The taps that failed in one way. A truck is in `trucks` once for each.
data Loss { is_uncertain: Bool, why: Text, trucks: List<Text> }

var losses: List<Loss> = []  // newest first
var measured_height = 0.0

// In pixels, so that the strip can stay below the notice as the page scrolls.
pub live height = if @losses.is_empty() { 0.0 } else { @measured_height }

pub fn report(truck: Str, error: CallError) {
  (is_uncertain, why) = (error.kind is :uncertain, error.message)
  var loss = Loss { is_uncertain, why, trucks: [] }
  if @losses.find_where(it => it.is_uncertain == is_uncertain and it.why == why) is some(i) {
    loss = @losses.remove(i)
  }

  loss.trucks.push(truck)
  @losses.insert(0, loss)
}

pub view LostTaps() {
  if not @losses.is_empty() {
    <div class="lost-taps" role="alert" on.mount={measure(element)}>
      <div class="words">
        for i, loss in @losses key i { <p>{words(loss)}</p> }
      </div>
      <button on.click={@losses = []}>"Dismiss"</button>
    </div>
  }
}

fn measure(element: HTMLElement) {
  ResizeObserver(_ => @measured_height = element.get_bounding_client_rect().height).observe(element)
}

fn words(loss: Loss) -> Text {
  var taps = Map<Text, Int>()
  for truck in loss.trucks { taps.get_or_insert(truck, 0) += 1 }
  names = taps.map((truck, count) => if count == 1 { truck } else { "{truck} ({count} taps)" })
  "{locale.list(names)} {outcome(loss.is_uncertain, names.size)}. {loss.why}"
}

table outcome(is_uncertain: Bool, trucks: Int) -> Str {
  true  | _ => "may not have been marked"
  false | 1 => "wasn't marked"
  false | _ => "weren't marked"
}
