// The folder of recipes, in which each is a file called NAME.recipe.
import io
import ./recipe { Recipe, RecipeName }
import ./syntax

const max_file_bytes = 1 << 20

pub data BadRecipe { reason: Text }

pub fn read(folder: Path, name: RecipeName) -> Recipe {
  text = io.read_text("{folder}/{name}.recipe", max_file_bytes) catch e {
    fail BadRecipe { reason: "{name}.recipe: {e.reason}" }
  }

  syntax.parse_recipe(name, text.trim_prefix("\u{feff}")) catch bad {
    fail BadRecipe { reason: "{name}.recipe: {bad.reason}" }
  }
}
