// Works out how much of a provision an element with an eId holds, so that a scope isn't widened.
import ./law { Id, Law, Role }

// Here a provision's heading includes its number.
pub type Extent = whole | without_heading | partial

// A stretch of words between two tags.
pub data Piece { owner: Id, role: Role }

fn Piece.is_in_heading_of(self, id: Id) -> Bool { @owner == id and @role != :prose }

// An element with an eId. It holds the pieces from `first` up to, but not including, `end`.
pub data Anchor { e_id: Text, owner: Id, first: Size, end: Size }

// An eId that's repeated gets the least of its extents.
pub fn measure(law: Law, anchors: [Anchor], pieces: [Piece]) -> Map<Text, Extent> {
  var extents = Map<Text, Extent>()
  for anchor in anchors {
    edit extent = extents.get_or_insert(anchor.e_id, :whole)
    if anchor.leaves_out(law, pieces, piece => not piece.is_in_heading_of(anchor.owner)) {
      extent = :partial
    } else if extent == :whole and anchor.leaves_out(law, pieces, _ => true) {
      extent = :without_heading
    }
  }

  extents
}

// A provision's pieces are all in a row, so it's enough to look at the nearest on each side.
fn Anchor.leaves_out(self, law: Law, pieces: [Piece], counts: fn(Piece) -> Bool) -> Bool {
  span = law.provisions[@owner].span
  (pieces[..@first].last_where(counts) is some(before) and span.has(before.owner))
    or (pieces[@end..].first_where(counts) is some(after) and span.has(after.owner))
}
