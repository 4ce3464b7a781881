// What publishing a draft would do, counted and ordered for a policy's page.
import ./changes { OverrideChange, RangeChange }
import ./policy { Override, Policy, Rule, TrafficPath }
import ./stored_versions { Version }

pub data Effects {
  leaving: Movement,
  entering: Movement,
  changed: List<OverrideChange>,
  widened: List<Override>,  // These are unchanged, but will start to match in any folder.
  unused: List<Rule>,
}

// The traffic that goes over to one path: how many overrides may move some, and which ranges do.
pub data Movement { changed_count: Int, widened_count: Int, ranges: List<RangeChange> }

pub fn of_publishing(draft: Policy, take current: Version?) -> Effects {
  widened = widened_since(current, draft)
  before = current?.policy
  ranges = changes.changed_ranges(before, draft)
  changed = changes.changed_overrides(before, draft)
  Effects {
    leaving: movement_to(:direct, ranges, changed, widened),
    entering: movement_to(:tunnel, ranges, changed, widened),

    // The page may cut a list short, so the overrides that may take traffic out come first.
    changed: changed.sorted_by(change => not change.may_move_traffic_to(:direct)),
    widened: widened.sorted_by(override => override.path != :direct),
    unused: changes.unused_rules(draft),
  }
}

fn widened_since(current: Version?, draft: Policy) -> List<Override> {
  version = current else return []
  match version.matching {
    :whole_name => changes.widened_overrides(version.policy, draft)
    :whole_or_file_name => []
  }
}

fn movement_to(
  path: TrafficPath,
  ranges: [RangeChange],
  changed: [OverrideChange],
  widened: [Override],
) -> Movement {
  Movement {
    changed_count: changed.count(change => change.may_move_traffic_to(path)),
    widened_count: widened.count(override => override.path == path),
    ranges: ranges.filter(range => range.after == path),
  }
}

pub fn Movement.is_empty(self) -> Bool {
  @changed_count == 0 and @widened_count == 0 and @ranges.is_empty()
}

pub fn Effects.changes_no_path(self) -> Bool { @leaving.is_empty() and @entering.is_empty() }
