// A count that says how much of it rests on ambiguous matches.
pub data Tally { count: Int = 0, ambiguous: Int = 0 }

pub fn Tally.add(edit self, is_ambiguous: Bool) {
  @count += 1
  if is_ambiguous { @ambiguous += 1 }
}

pub fn Tally.text(self, singular: Str, plural: Str) -> Text {
  label = if @ambiguous > 0 { " ({@ambiguous.with_commas()} ambiguous)" } else { "" }
  "{@count.with_noun(singular, plural)}{label}"
}

expect Tally { count: 1 }.text("try", "tries") == "1 try"

expect Tally { count: 3_000, ambiguous: 2_000 }.text("try", "tries")
  == "3,000 tries (2,000 ambiguous)"
