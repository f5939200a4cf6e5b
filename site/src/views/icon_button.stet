// Buttons that show only an icon.
import icons { Icon }

// One that lies on the desk, and has its label as a tooltip.
pub view DeskButton(label: Str, children: view(), ...button) {
  <button class="icon desk-button" aria-label={label} data-tip={label} ...>children()</button>
}

// The cross in an index card's corner.
pub view CloseButton(label: Str = "Close", ...button) {
  <button class="ghost icon close" aria-label={label} ...><Icon name={icons.x}/></button>
}
