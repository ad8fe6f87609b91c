// The scene's colors, for use in markup.
import colors { Color }
import shading { Rgb }

pub fn css_color(color: Rgb) -> Color {
  packed = color.opaque().to_packed()
  colors.rgb(u8.wrap(packed), u8.wrap(packed >> 8), u8.wrap(packed >> 16))
}

expect "{css_color(shading.srgb(0x12ab07))}" == "#12ab07"

pub view Swatch(color: Rgb) {
  <span class="swatch" style.background="{css_color(color)}"></span>
}
