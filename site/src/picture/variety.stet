// Each cluster in a crate is of a different variety, so that it can be told from its neighbors.

pub table Variety | label: Str   | hue: F64 | saturation: F64 | lightness: F64 {
  navel           | "Navel"      | 30.0     | 98.0            | 53.0
  clementine      | "Clementine" | 17.0     | 92.0            | 49.0
  jaffa           | "Jaffa"      | 41.0     | 98.0            | 53.0
  blood           | "Blood"      | 4.0      | 74.0            | 38.0
  king            | "King"       | 86.0     | 56.0            | 42.0
  cara_cara       | "Cara Cara"  | 16.0     | 92.0            | 70.0
  seville         | "Seville"    | 29.0     | 82.0            | 37.0
  bergamot        | "Bergamot"   | 63.0     | 68.0            | 48.0
  moro            | "Moro"       | 349.0    | 52.0            | 27.0
  sudachi         | "Sudachi"    | 128.0    | 44.0            | 34.0
  oroblanco       | "Oroblanco"  | 54.0     | 74.0            | 74.0
  tarocco         | "Tarocco"    | 358.0    | 70.0            | 57.0
  satsuma         | "Satsuma"    | 36.0     | 100.0           | 68.0
}

pub fn of(cluster: Int) -> Variety { Variety.all[cluster] }

// The peel's color, in more light or less. Shadows lean toward red, as they do on real peel.
pub fn Variety.color(self, light: F64 = 0.0, opacity: F64 = 1.0) -> Text {
  "hsl({@hue + 0.2 * light} {@saturation + min(light, 0.0) * 0.7}% {@lightness + light}% / {opacity})"
}
