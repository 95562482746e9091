// The colors of dyes and gels, as the page shows them.
import colors

pub fn tint_of(rgb: Int) -> colors.Color {
  colors.rgb(u8.wrap(rgb >> 16), u8.wrap(rgb >> 8), u8.wrap(rgb))
}

// A box whose text, and so its `currentColor`, is a dye's or a gel's color.
pub view Tinted(rgb: Int, children: view(), ...div) {
  <div ... style.color="{tint_of(rgb)}">children()</div>
}

pub view Swatch(name: Str, rgb: Int) {
  <Tinted class="swatch" rgb={rgb} title={name}><span class="sr-only">{name}</span></Tinted>
}
