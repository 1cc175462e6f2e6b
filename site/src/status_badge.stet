// A load's state, as every screen shows it.
import ../../share/steps { Status }

pub view StatusBadge(status: Status) {
  <span class="badge" class.success={status is :delivered} class.warning={status is :queried}>
    {status.label}
  </span>
}
