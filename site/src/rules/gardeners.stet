// The people who have plots, and what they grow.
import ./plan { Owner }

pub table Crop | color: Literal {
  cabbages     | "#7fb069"
  pumpkins     | "#e9a54b"
  lavender     | "#b3a0d6"
  wheat        | "#e8d07a"
  tomatoes     | "#e58b76"
  leeks        | "#6fb7a0"
  tulips       | "#eaa9bd"
  cornflowers  | "#8db7dd"
  peas         | "#bdd373"
}

const names: List<Text> = [
  "Ada", "Bram", "Cleo", "Dev", "Edith", "Femi", "Greta", "Hugo", "Ines", "Jun", "Kofi", "Lena",
  "Milo", "Nell", "Omar", "Pia", "Quinn", "Rosa", "Sam", "Tariq", "Una", "Vik", "Wren", "Xavi",
  "Yara", "Zed",
]

pub fn name(owner: Owner) -> Text { names[owner] }

pub fn initial(owner: Owner) -> Text { names[owner].first_bytes(1) }

pub fn crop(owner: Owner) -> Crop { Crop.all[owner % Crop.all.size] }

test "each gardener has a letter of their own" {
  expect List.filled_by(names.size, i => initial(Owner(i))).join("") == "ABCDEFGHIJKLMNOPQRSTUVWXYZ"
}
