// Which pairs a foreman has to be warned of. The page asks about just these, and the server refuses
// a ruling that doesn't name them all.
import ./steps { Status }

// Whether settling a load as delivered would leave the other load of its pair counted too.
pub fn other_would_count(other: Status, is_in_same_save: Bool) -> Bool {
  other is :delivered or is_in_same_save
}
