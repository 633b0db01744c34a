// The colors that a crew can wear. White text can be read on each of them.
pub table Color | label: Str | shade: Literal {
  red           | "Red"      | "#d12f2f"
  orange        | "Orange"   | "#c2510c"
  gold          | "Gold"     | "#946c00"
  green         | "Green"    | "#22803c"
  teal          | "Teal"     | "#0d7f86"
  blue          | "Blue"     | "#2563d9"
  purple        | "Purple"   | "#7c3fd4"
  pink          | "Pink"     | "#c42a7d"
}
