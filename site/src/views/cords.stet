// The cords of the switchboard, one for each pair of rules that fire on the same case.
import ../board_layout { Board }
import ../desk
import ../model/overlap { Overlap }
import ../model/rules { Rule }
import ../words
import ./inspector

const thickest_pixels = 13.0

// A browser takes most of a second over fading the 1,770 cords that a file may have.
const most_cords_to_fade = 200

// The cords that touch all of the `lit` rules stand out from the rest.
pub view Cords(overlaps: [Overlap], board: Board, lit: [Rule]) {
  live most_shared = overlaps.map(overlap => overlap.shared).max() else 1

  <svg
    viewBox="0 0 100 {board.height()}"
    class.fades={overlaps.size <= most_cords_to_fade}
    preserveAspectRatio="none"
    role="img"
    aria-label="Cords that join the rules that fire together. Choose a rule to list its partners."
  >
    for overlap in overlaps key (overlap.one, overlap.other) {
      <Cord
        overlap={overlap}
        path={board.cord(overlap.one, overlap.other)}
        pixels_per_case={thickest_pixels / F64(@most_shared)}
        is_dim={not lit.all(rule => overlap.involves(rule))}
      />
    }
  </svg>
}

// A keyboard reaches the same pairs from a rule's list of partners.
view Cord(overlap: Overlap, path: Str, pixels_per_case: F64, is_dim: Bool) {
  <g
    class="cord"
    role="presentation"
    class.dim={is_dim}
    class.unplugged={desk.off.has(overlap.one) or desk.off.has(overlap.other)}
    class.lost={overlap.lost > 0}
    data-pair="{desk.book.entry(overlap.one).name} {desk.book.entry(overlap.other).name}"
    data-tip={describe(overlap)}
    on.click={inspector.toggle([overlap.one, overlap.other])}
  >
    <path class="sheath" d={path} stroke-width={thickness(overlap.shared, pixels_per_case)}/>
    <path class="core" d={path} stroke-width={thickness(overlap.fraud, pixels_per_case)}/>
  </g>
}

// A cord for one or two cases would be too thin to see, if it were drawn to scale.
fn thickness(cases: Int, pixels_per_case: F64) -> Text {
  pixels = if cases == 0 { 0.0 } else { max(0.6, F64(cases) * pixels_per_case) }
  pixels.to_fixed(1)
}

fn describe(overlap: Overlap) -> Text {
  shared = words.cases(overlap.shared)
  "{desk.book.label(overlap.one)} + {desk.book.label(overlap.other)}: {shared}, {overlap.fraud} confirmed fraud"
}
