// The board's three big figures, and a bar that puts them against the target.
import ../../src/board { Figures }

pub view BigFigures(figures: Figures, target: Int) {
  <div>
    <dl class="figures">
      <Figure label="Delivered" number={figures.delivered.tonnes.with_commas()}>
        {figures.delivered.loads.with_noun("load", "loads")}
      </Figure>
      <Figure label="On the road" number={figures.on_road.tonnes.with_commas()}>
        {figures.on_road.loads.with_noun("truck", "trucks")}
        if figures.carried_over > 0 {
          <span class="wide-only">", {figures.carried_over.with_commas()} t from before"</span>
        }
      </Figure>
      <Figure label={lead_label(figures.lead)} number={signed(figures.lead)}>
        "{figures.due.with_commas()} t due"
        if figures.due < target {
          <span class="wide-only">" by now, of {target.with_commas()} t"</span>
        }
      </Figure>
    </dl>
    <TargetBar figures={figures} target={target}/>
  </div>
}

view Figure(label: Str, number: Str, children: view()) {
  <div>
    <dt>{label}</dt>
    <dd class="figure" class.long={number.char_count() > 6}>{number} <small>"t"</small></dd>
    <dd class="detail">children()</dd>
  </div>
}

// This repeats the figures, so a screen reader is spared it.
view TargetBar(figures: Figures, target: Int) {
  live coming = figures.on_road.tonnes - figures.carried_over

  <div class="bar" aria-hidden="true">
    <div class="delivered" style.width="{percent(figures.delivered.tonnes, target)}%"></div>
    <div class="coming" style.width="{percent(@coming, target)}%"></div>
    <div class="due" style.left="{percent(figures.due, target)}%"></div>
  </div>
}

fn percent(tonnes: Int, target: Int) -> F64 { 100.0 * F64(min(tonnes, target)) / F64(target) }

fn lead_label(lead: Int) -> Str {
  if lead > 0 { "Ahead of target" } else if lead < 0 { "Behind target" } else { "On target" }
}

pub fn signed(tonnes: Int) -> Text {
  sign = if tonnes > 0 { "+" } else if tonnes < 0 { "−" } else { "" }
  "{sign}{tonnes.abs().with_commas()}"
}
