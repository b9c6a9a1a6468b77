// What an editor writes about a species. A form shows the message that follows each `where`.

pub table Kind | label: Str      | plural: Str {
  flower       | "Flower"        | "Flowers"
  tree         | "Tree or shrub" | "Trees and shrubs"
  bird         | "Bird"          | "Birds"
  insect       | "Insect"        | "Insects"
  fungus       | "Fungus"        | "Fungi"
  animal       | "Other animal"  | "Other animals"
}

pub type Name = Text
  where not it.is_blank() and it.char_count() <= 60, "Enter a name of up to 60 characters."

pub type LatinName = Text where it.char_count() <= 80, "Keep the scientific name to 80 characters."

pub type Description = Text
  where not it.is_blank() and it.char_count() <= 2_000, "Describe it in up to 2,000 characters."

pub data Details {
  name: Name,
  latin_name: LatinName = "",
  kind: Kind = :flower,
  description: Description,
}
