// A compressor start, and the chillers that it took over from.
import ./fleet { RunId, Stop }

pub type Role = extra | swap(Stop) | replacement(List<Stop>)

// A compressor start. Its attempt began at `began`.
pub data Start { id: RunId, began: Moment, at: Moment, role: Role = :extra }

pub spec fn Start.is_same_start(self, other: Start) -> Bool {
  @id == other.id and @began == other.began and @at == other.at
}
