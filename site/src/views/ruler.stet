// The alphabet as a ruler, with the room that a squeeze leaves and the spare letters standing on
// it.
import ../hints/lineup { Ruling }

const pitch = 12

pub view Ruler(rulings: [Ruling], shows_room: Bool) {
  <svg viewBox="-4 0 {26 * pitch + 8} 44" aria-hidden="true">
    for at, ruling in rulings {
      <g
        class.fits={shows_room and ruling.fit == :fits}
        transform="translate({at * pitch + pitch / 2} 0)"
      >
        <rect class="band" x={-pitch / 2} y="27" width={pitch} height="16"/>
        <text class="mark" y="38.5">{Char(ruling.letter)}</text>
        if ruling.is_spare {
          <path class="pin" d="M-5.5 2h11v17l-5.5 7l-5.5-7z"/>
          <text class="spare" y="15">{Char(ruling.letter)}</text>
        }
      </g>
    }
  </svg>
}
