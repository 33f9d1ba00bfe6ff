// How many pedestrians each builder has kept dry.
import ./crowd { Pedestrian }

pub type Credits { by_builder: Map<Text, Int> = Map() }
  // Nobody ever loses a credit.
  claim every method {
    every name: Text { @of(name) >= (old self).of(name) }
  }

pub fn Credits.new() -> Credits { Credits {} }

pub fn Credits.of(self, builder: Str) -> Int { @by_builder.get(builder) else 0 }

pub fn Credits.builder_count(self) -> Int { @by_builder.size }

// Settles up for a pedestrian who has arrived, and returns whether anyone earned a credit.
pub fn Credits.award(edit self, pedestrian: Pedestrian) -> Bool {
  // Each helper of a dry pedestrian gets just one, and nobody else gets any.
  claim every name: Text {
    @of(name)
      == (old self).of(name)
        + if pedestrian.helpers.has(name) and not pedestrian.is_wet { 1 } else { 0 }
  }

  if pedestrian.is_wet { return false }
  for builder in pedestrian.helpers { @by_builder.get_or_insert(builder, 0) += 1 }
  not pedestrian.helpers.is_empty()
}

// Lists the builders who have any credits, with the most first, and ties in order of name.
pub fn Credits.ranking(self) -> List<(Text, Int)> {
  @by_builder
    .map((name, count) => (copy name, count))
    .sorted_by(((name, count)) => (-count, name[..]))
}
