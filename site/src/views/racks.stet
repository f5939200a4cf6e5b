// The letters that are listed below each column. A tile can be pressed, or dragged to a smudge.
import page
import extra/sortable/dragging { Point }
import ../game
import ../hand
import ../rules/board { Spot }
import ../rules/tiles { Tile }

pub view Racks() {
  live drag = dragging.drag<Tile>(
    on.lift: hand.carry(value),
    on.follow: {},
    on.drop: hand.drop_on(smudge_under(@drag.pointer)),
    on.cancel: hand.drop_on(none),
  )

  <div class="racks" class.penciling={hand.is_penciling}>
    for column in 0..game.board.width() {
      <div class="rack" class.inviting={hand.spot?.column == column}>
        <span class="rack-number" aria-hidden="true">{column + 1}</span>
        for place in 0..game.board.columns[column].listed.size {
          tile = Tile { column, place }
          <TileButton tile={tile} on.grab={@drag.begin(tile, value, on_handle: true)}/>
        }
      </div>
    }
  </div>
  if hand.carried is some(tile) {
    <span class="tile carried" style.left="{@drag.pointer.x}px" style.top="{@drag.pointer.y}px">
      {Char(hand.letter_on(tile))}
    </span>
  }
}

// A tile can only go in its own column, so a drop that's a little to one side still counts.
fn smudge_under(pointer: Point) -> Spot? {
  column = try hand.carried?.column
  for row in 0..game.board.height() {
    box = page.rect("#smudge-{row}-{column}") else continue
    is_level = box.y <= pointer.y <= box.y + box.height
    is_near = (pointer.x - (box.x + box.width / 2.0)).abs() <= 0.8 * box.width
    if is_level and is_near { return Spot { row, column } }
  }

  none
}

view TileButton(tile: Tile, on.grab: EventHandle) {
  live letter = Char(hand.letter_on(tile))
  live row = game.tiles.row_using(tile)
  live label = match @row {
    some(_) if hand.is_penciling => "Used {@letter} for column {tile.column + 1}"
    some(used_on) => "Take {@letter} back from page {used_on + 1}, letter {tile.column + 1}"
    none => "Spare {@letter} for column {tile.column + 1}"
  }

  <button
    class="plain tile"
    class.used={@row is not none or hand.carried == tile}
    aria-label={@label}
    aria-pressed={hand.tile == tile}
    on.click={hand.press_tile(tile)}
    on.pointerdown={if hand.can_hold(tile) { on.grab(event.handle) }}
  >
    {@letter}
  </button>
}
