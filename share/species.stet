// What an editor writes about a species. A form shows the message that follows each `where`.

pub table Kind | label: Str {
  flower       | "Flower"
  tree         | "Tree or shrub"
  bird         | "Bird"
  insect       | "Insect"
  fungus       | "Fungus"
  animal       | "Other animal"
}

pub type Name = Text
  where not it.is_blank() and it.char_count() <= 60, "Enter a name of up to 60 characters."

pub type LatinName = Text where it.char_count() <= 80, "Keep the scientific name to 80 characters."

pub type Description = Text
  where not it.is_blank() and it.char_count() <= 2_000, "Describe it in up to 2,000 characters."

pub data Details {
  name: Name,
  latin_name: LatinName = "",
  kind: Kind = :flower,
  description: Description,
}
