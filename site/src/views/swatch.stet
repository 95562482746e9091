// A box whose text, and so its `currentColor`, is a dye's or a gel's color.
pub view Tinted(rgb: Int, children: view(), ...div) {
  <div ... style.color="rgb({rgb >> 16} {(rgb >> 8) & 255} {rgb & 255})">children()</div>
}

pub view Swatch(name: Str, rgb: Int) {
  <Tinted class="swatch" rgb={rgb} title={name}><span class="sr-only">{name}</span></Tinted>
}
