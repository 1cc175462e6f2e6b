// A report's two bar charts. Each is a list with its numbers written out, so it reads without its
// bars too.
import locale
import ../../src/breakdown { Hour, TruckTotal }
import ./wording

pub view HourChart(hours: List<Hour>) {
  live most = hours.map(hour => max(hour.tonnes, hour.due)).max() else 0

  <section>
    <hgroup>
      <h2>"Hour by hour"</h2>
      <p>"Delivered tonnes, by when they were loaded. The orange mark is that hour's target."</p>
    </hgroup>
    <ol class="chart hours">
      for i, hour in hours key i {
        <li>
          <span>
            if hour.is_overtime { "Overtime" } else { "{locale.moment_time(hour.from)}" }
          </span>
          <Bar tonnes={hour.tonnes} due={hour.due} most={@most}/>
          <strong>{wording.tonnes(hour.tonnes)}</strong>
          <small>
            if not hour.is_overtime { "of {hour.due.with_commas()}" }
          </small>
        </li>
      }
    </ol>
  </section>
}

pub view TruckChart(trucks: List<TruckTotal>) {
  live most = trucks.map(truck => truck.delivered.tonnes).max() else 0

  <section>
    <hgroup>
      <h2>"Truck by truck"</h2>
      <p>"Delivered tonnes and loads, and the usual time from the face to the tip."</p>
    </hgroup>
    if trucks.is_empty() { <p class="empty">"Nothing has been delivered."</p> }
    <ul class="chart by-truck">
      for truck in trucks {
        <li>
          <span>{truck.name}</span>
          <Bar tonnes={truck.delivered.tonnes} most={@most}/>
          <strong>{wording.tonnes(truck.delivered.tonnes)}</strong>
          <small>
            {truck.delivered.loads.with_noun("load", "loads")}
            if truck.usual_minutes is some(minutes) { ", {minutes} min" }
          </small>
        </li>
      }
    </ul>
  </section>
}

// `most` is the tonnes that fill the width.
view Bar(tonnes: Int, due: Int = 0, most: Int) {
  <div class="track">
    <div class="fill" style.width="{100 * tonnes / max(1, most)}%"></div>
    if due > 0 {
      <div class="due" style.left="{100 * due / max(1, most)}%"></div>
    }
  </div>
}
