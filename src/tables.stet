// What the instructor's two CSV files have in common.
import ./textures { Texture }

pub data Mistake { line: Size, message: Text }

pub Mistake is Shown {
  fn text(self) -> Text { "line {@line}: {@message}" }
}

// Accepts "Dots fine" and "dots-fine" as well as "dots_fine".
pub fn texture_named(name: Str, line: Size) -> Texture {
  Texture.from_name(name.trim().lower_ascii().replace(" ", "_").replace("-", "_")) else {
    known = Texture.all.map(texture => texture.name).join(", ")
    fail Mistake { line, message: "\"{name.trim()}\" isn't a texture. They are {known}" }
  }
}
