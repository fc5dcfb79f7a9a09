// The small labels that say where a recommendation stands.
import ../../share/status { Status }

pub view StatusBadge(status: Status) {
  <span class="badge" class.primary={status == :open}>{status.label}</span>
}
