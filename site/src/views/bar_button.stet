// One of the buttons in the bar below the street.
import icons { Drawing, Icon }

pub view BarButton(label: Str, icon: Drawing, is_primary: Bool = false, on.press) {
  <button class.primary={is_primary} on.click={on.press()}><Icon name={icon}/>{label}</button>
}
