// Each cluster in a crate is of a different variety, so that it can be told from its neighbors.

pub table Variety | label: Str   | hue: F64 | saturation: F64 | lightness: F64 {
  navel           | "Navel"      | 30.0     | 98.0            | 53.0
  clementine      | "Clementine" | 13.0     | 90.0            | 51.0
  jaffa           | "Jaffa"      | 45.0     | 98.0            | 56.0
  blood           | "Blood"      | 353.0    | 72.0            | 38.0
  king            | "King"       | 92.0     | 55.0            | 42.0
  cara_cara       | "Cara Cara"  | 12.0     | 96.0            | 74.0
  seville         | "Seville"    | 27.0     | 76.0            | 36.0
  bergamot        | "Bergamot"   | 68.0     | 68.0            | 52.0
  moro            | "Moro"       | 322.0    | 48.0            | 31.0
  sudachi         | "Sudachi"    | 145.0    | 50.0            | 30.0
  oroblanco       | "Oroblanco"  | 52.0     | 72.0            | 81.0
  tarocco         | "Tarocco"    | 343.0    | 76.0            | 60.0
  satsuma         | "Satsuma"    | 33.0     | 100.0           | 71.0
}

pub fn of(cluster: Int) -> Variety { Variety.all[cluster] }

// The peel's color, in more light or less. Shadows lean toward red, as they do on real peel.
pub fn Variety.color(self, light: F64 = 0.0, opacity: F64 = 1.0) -> Text {
  "hsl({@hue + 0.3 * light} {@saturation}% {@lightness + light}% / {opacity})"
}
