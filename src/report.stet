// What a relay tells an operator about itself. `control` prints it as JSON.
import json { Json }
import ./input { State }
import ./keys { KeyKind }
import ./message { Name, Quality }

pub data InputReport {
  neighbor: Name,
  state: State,
  quality: Quality?,  // what its last accepted message said, which may not be what it counts for
  key: KeyKind?,      // the one that signed that message
  locked_out: Bool,
  wait_left: u64,  // in seconds, rounded up
}

pub data Report {
  name: Name,
  source: Name?,
  quality: Quality,
  hops: u8,
  forced: Name?,
  hold_off_ms: u64,  // rounded up, as is the next
  wait_to_restore_ms: u64,
  inputs: List<InputReport>,
}

pub InputReport is Json { writes_null = true }
pub Report is Json { writes_null = true }
