// The colors that a herd is counted by.

pub type Color = white | fawn | brown | gray | black | spotted

// The limit is far above any family's herd, and catches a slip of the thumb.
pub type Heads = Int where 0 <= it <= 9_999, "Enter a number from 0 to 9,999."

pub data ByColor<T> { white: T, fawn: T, brown: T, gray: T, black: T, spotted: T }

pub type Tally = ByColor<Heads>

// How many more were counted than expected, which is negative for a shortage.
pub type Difference = Int where -9_999 <= it <= 9_999
pub type Differences = ByColor<Difference>

pub fn ByColor.of<T: Copy>(self, color: Color) -> T {
  match color {
    :white => @white
    :fawn => @fawn
    :brown => @brown
    :gray => @gray
    :black => @black
    :spotted => @spotted
  }
}

pub fn by_color<T: Owned>(value: fn(Color) -> T) -> ByColor<T> {
  ByColor {
    white: value(:white),
    fawn: value(:fawn),
    brown: value(:brown),
    gray: value(:gray),
    black: value(:black),
    spotted: value(:spotted),
  }
}

pub fn total(tally: Tally) -> Int { Color.all.sum(color => Int(tally.of(color))) }

pub fn differences(counted: Tally, expected: Tally) -> Differences {
  claim every color: Color { result.of(color) == counted.of(color) - expected.of(color) }

  by_color(color => Difference(counted.of(color) - expected.of(color)))
}

test "each color has a place of its own" (color: Color) {
  expect by_color(it => it).of(color) == color
}
