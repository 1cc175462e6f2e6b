// All that has happened to a load, oldest first.
import locale
import ../../src/loads { ShownEntry }
import ./wording

pub view History(entries: List<ShownEntry>) {
  <ol class="history">
    for i, entry in entries key i {
      <li>
        <time>
          "{wording.day(entry.at)}, {locale.moment_time(entry.at)}"
          if entry.got_through is some(later) { ", got through at {locale.moment_time(later)}" }
        </time>
        <p>{wording.entry(entry)}</p>
        if entry.step.reason() is some(reason) { <q>{reason}</q> }
      </li>
    }
  </ol>
}
