// The colors that an ornament may be painted in. The spare one is for rings that five colors can't
// keep apart.

pub table Palette | plate: Str | ink: Str  | petals: [Str; 5]                                        | spare: Str {
  lapis           | "#1d3461"  | "#101c36" | ["#f2c14e", "#5aa9b8", "#fbf3df", "#d9603b", "#3f6fb0"] | "#7fb069"
  garnet          | "#5c1a2b"  | "#300c16" | ["#f0b35b", "#d95d54", "#fbeedb", "#3e8e85", "#f2a69a"] | "#8c9fd6"
  forest          | "#17403a"  | "#0b2420" | ["#f4e9cd", "#e0a437", "#7fb685", "#c8553d", "#3c8577"] | "#9cc3e0"
  iris            | "#33265c"  | "#1b1336" | ["#b79ad9", "#f6d372", "#fbf1e6", "#d9678f", "#5f9ec7"] | "#6fbf9b"
  faience         | "#f3e7cf"  | "#22304f" | ["#2a5ca8", "#e2a33b", "#3fa7a3", "#c24d32", "#a9cfe5"] | "#7a4b8c"
  ember           | "#2e2a2b"  | "#171415" | ["#e8743b", "#f7e6c4", "#4f9a94", "#f2b544", "#b83b3b"] | "#8273b8"
}

pub fn palette_for(seed: Int) -> Palette { Palette.all[seed.floor_mod(Palette.all.size)] }
