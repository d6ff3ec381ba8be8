// Where dates and times are on the page, in pixels.
import ./clocks { day_minutes }

pub const left = 72
pub const top = 136
pub const height = 720
pub const bottom = top + height

const right_margin = 72
const min_width = 1100
const min_column_width = 4

pub data Layout { nights: Size, column_width: Size }

pub fn Layout.new(nights: Size) -> Layout {
  require nights > 0

  Layout { nights, column_width: max(min_width.ceil_div(nights), min_column_width) }
}

pub fn Layout.width(self) -> Int { @nights * @column_width }
pub fn Layout.right(self) -> Int { left + @width() }
pub fn Layout.page_width(self) -> Int { @right() + right_margin }
pub fn Layout.column_left(self, night: Int) -> Int { left + night * @column_width }

// `nights` counts from the middle of the first column.
pub fn Layout.x(self, nights: F64) -> F64 { F64(left) + (nights + 0.5) * F64(@column_width) }

// `reading` is in minutes after noon.
pub fn y(reading: Int) -> F64 { F64(top) + F64(reading * height) / F64(day_minutes) }
