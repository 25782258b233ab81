import ../rules/plot { Family }

// A mud-brick house with a tower. Its door, its rug and its flag are in the family's color.
pub view Dwelling(family: Family) {
  <g class="house sprouting family-{family.name}">
    <path fill="#b9774a" d="M-30-26L0-8V18L-30 0Z"/>
    <path fill="#e2a66c" d="M30-26L0-8V18L30 0Z"/>
    <path fill="#f6d3a0" d="M0-44L30-26 0-8-30-26Z"/>
    <path fill="#d9a26c" d="M0-40L24-26 0-12-24-26Z"/>
    <g transform="scale({if Int(family) % 2 == 0 { 1 } else { -1 }} 1)">
      <path class="dyed" d="M10-31L19-26 6-18-3-23Z"/>
    </g>
    <g transform="translate({if Int(family) % 2 == 0 { -17 } else { 17 }} -26)"><Tower/></g>
    <path class="dyed" d="M9 12.6V0Q14-10 19-6V6.6Z"/>
    <path class="window" d="M-23-13L-19-10.6V-3.6L-23-6ZM-11-6L-7-3.6V3.4L-11 1Z"/>
    <path
      d="M-28-20L0-3 28-20"
      fill="none"
      stroke="#7a4a2a"
      stroke-width="1.6"
      stroke-dasharray="1.6 4"
    />
  </g>
}

view Tower() {
  <path fill="#f6d3a0" d="M0-28L11-21 0-13-11-21Z"/>
  <path d="M0-22V-42" stroke="#5c3a1e"/>
  <path class="dyed" d="M0-42L15-38 0-33Z"/>
  <path fill="#b9774a" d="M-13 0L-11-25-8-19-3-16 0-19V8Z"/>
  <path fill="#e2a66c" d="M13 0L11-25 8-19 3-16 0-19V8Z"/>
  <path class="window" d="M4-8L8-10.4V-4L4-1.6Z"/>
}
