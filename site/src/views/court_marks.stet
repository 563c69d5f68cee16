// The court from above. Drawings of the site are in centimetres, with y negated so that north is
// up.
import ../rules/court { half_length, half_width, post_offset }

pub view CourtMarks() {
  <g class="court">
    <rect x={-half_length} y={-half_width} width={2 * half_length} height={2 * half_width}/>
    <line x1="0" y1={-post_offset} x2="0" y2={post_offset}/>
    for y in [-post_offset, post_offset] { <circle cx="0" cy={y} r="14"/> }
  </g>
}
