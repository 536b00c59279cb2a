// What one person holds.
import ./rights { End, Right }

pub data Holdings { grants: Map<Right, End> = Map() }

// Gives a right until `end`, and returns whether that's more than the person had.
pub fn Holdings.grant(edit self, right: Right, end: End) -> Bool {
  if @grants.get(right) is some(held) and held >= end { return false }
  @grants[right] = end
  true
}
