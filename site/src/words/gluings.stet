// What the page calls a world, or a gluing with one seam.
import ../rules/gluing { Gluing, Seam, Side }

// Such as "top to left, bottom to right with a twist".
pub fn describe(gluing: Gluing) -> Text {
  seams = [(gluing.pairing.first, gluing.first), (gluing.pairing.second, gluing.second)]
  seams.filter_map(((sides, seam)) => describe_seam(sides.0, sides.1, seam)).join(", ")
}

fn describe_seam(one: Side, other: Side, seam: Seam) -> Text? {
  match seam {
    :open => none
    :plain => "{one.name} to {other.name}"
    :twisted => "{one.name} to {other.name} with a twist"
  }
}
