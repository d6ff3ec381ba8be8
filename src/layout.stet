// Where dates and times are on the page, in pixels.
import ./times { SinceNoon, day_minutes }

pub const left = 72
pub const top = 136
pub const height = 720
pub const bottom = top + height

const right_margin = 72
const min_width = 1100
const min_column_width = 4

pub data Layout { nights: Size, column_width: Size }

pub fn Layout.new(nights: Size) -> Layout {
  require nights > 0

  // Each night's column is wide enough to see, begins where the last ended, and is on the page.
  claim result.nights == nights and result.column_width >= 4
  claim every night in 0..nights {
    result.column_left(night + 1) == result.column_left(night) + result.column_width
      and 0 <= result.column_left(night)
      and result.column_left(night + 1) <= result.page_width()
  }

  Layout { nights, column_width: max(min_width.ceil_div(nights), min_column_width) }
}

pub fn Layout.width(self) -> Int { @nights * @column_width }
pub fn Layout.right(self) -> Int { left + @width() }
pub fn Layout.page_width(self) -> Int { @right() + right_margin }
pub fn Layout.column_left(self, night: Int) -> Int { left + night * @column_width }

// `nights` counts from the middle of the first column.
pub fn Layout.x(self, nights: F64) -> F64 { F64(left) + (nights + 0.5) * F64(@column_width) }

pub fn y(reading: SinceNoon) -> F64 { F64(top) + F64(Int(reading) * height) / F64(day_minutes) }

// A part of a column, from one time down to another.
pub data Stretch { from: SinceNoon, to: SinceNoon }

pub fn Stretch.top(self) -> F64 { y(@from) }
pub fn Stretch.height(self) -> F64 { y(@to) - y(@from) }
