// Colors, as mixtures of red, green and blue light.

pub type Primary = red | green | blue

// The color of a mark, or the light that a pane or a lens lets through.
pub data Color { red: Bool = false, green: Bool = false, blue: Bool = false }

pub const black = Color {}

pub fn Color.has(self, primary: Primary) -> Bool {
  match primary {
    :red => @red
    :green => @green
    :blue => @blue
  }
}

pub spec fn Color.primary_count(self) -> Int {
  (if @red { 1 } else { 0 }) + (if @green { 1 } else { 0 }) + (if @blue { 1 } else { 0 })
}

pub fn only(primary: Primary) -> Color {
  claim every other: Primary { result.has(other) == (other == primary) }

  Color { red: primary == :red, green: primary == :green, blue: primary == :blue }
}

pub fn all_but(primary: Primary) -> Color {
  claim every other: Primary { result.has(other) == (other != primary) }

  Color { red: primary != :red, green: primary != :green, blue: primary != :blue }
}

// What's left of this light after it has passed through `filter`.
pub fn Color.through(self, filter: Color) -> Color {
  claim every primary: Primary {
    result.has(primary) == (@has(primary) and filter.has(primary))
  }

  Color { red: @red and filter.red, green: @green and filter.green, blue: @blue and filter.blue }
}

pub fn Color.name(self) -> Str { name_of_mixture(@red, @green, @blue) }

table name_of_mixture(red: Bool, green: Bool, blue: Bool) -> Str {
  false | false | false => "black"
  true  | false | false => "red"
  false | true  | false => "green"
  false | false | true  => "blue"
  true  | true  | false => "yellow"
  true  | false | true  => "magenta"
  false | true  | true  => "cyan"
  true  | true  | true  => "white"
}

expect all_but(:blue).name() == "yellow"
expect all_but(:blue).through(all_but(:red)).name() == "green"
expect only(:red).through(only(:green)) == black
