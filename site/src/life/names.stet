// What the larvae are called.

const names: List<Text> = [
  "Doodle", "Pumice", "Sienna", "Grit", "Loess", "Ochre", "Mica", "Sirocco", "Pebble", "Umber",
  "Barchan", "Flint", "Tuff", "Sorrel", "Quartz", "Dune", "Marl", "Zephyr", "Garnet", "Silt",
  "Jasper", "Wadi", "Cinder", "Shale", "Beryl", "Mistral", "Gypsum", "Fennel", "Agate", "Tansy",
]

// No two numbers get the same name.
pub fn name_for(number: Size) -> Text {
  (round, name) = (number / names.size, names[number % names.size])
  if round == 0 { name } else { "{name} {round + 1}" }
}

expect name_for(0) == "Doodle" and name_for(29) == "Tansy" and name_for(31) == "Pumice 2"
