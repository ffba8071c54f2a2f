// Small views that several screens share.
import icons { Icon }

// Stepping round the color wheel by the golden angle keeps neighboring titles far apart in hue.
pub fn hue_of(id: Int) -> Int { (id.floor_mod(360) * 137 + 90) % 360 }

pub view RemoveButton(label: Str, on.remove) {
  <button
    type="button"
    class="ghost icon small"
    aria-label={label}
    title={label}
    on.click={on.remove()}
  >
    <Icon name={icons.x}/>
  </button>
}
