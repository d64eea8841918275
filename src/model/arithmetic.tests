// The model's own exact numbers, which share no code with the program's fractions.
import big { Integer }

pub data Number { top: Integer, bottom: Integer }

Number is Shown {
  fn text(self) -> Text {
    if @bottom.to_int() == 1 { "{@top}" } else { "{@top}/{@bottom}" }
  }
}

fn reduced(top: Integer, bottom: Integer) -> Number {
  common = top.magnitude.gcd(bottom.magnitude).to_integer()
  Number { top: divided(top, common), bottom: divided(bottom, common) }
}

fn divided(a: Integer, b: Integer) -> Integer {
  (a.div_rem_floor(b) else panic("no denominator is zero")).quotient
}

pub fn number(top: Int, bottom: Int = 1) -> Number {
  reduced(Integer.from_int(top), Integer.from_int(bottom))
}

// Reads an exact number as the program prints it.
pub fn read_number(text: Str) -> Number {
  (top, bottom) = text.cut('/')
  reduced(read_integer(top), read_integer(bottom else "1"))
}

fn read_integer(text: Str) -> Integer { Integer.parse_decimal(text) else panic("not a number") }

pub fn Number.plus(self, other: Number) -> Number {
  reduced(@top.mul(other.bottom).add(other.top.mul(@bottom)), @bottom.mul(other.bottom))
}

pub fn Number.minus(self, other: Number) -> Number { @plus(other.times(number(-1))) }

pub fn Number.times(self, other: Number) -> Number {
  reduced(@top.mul(other.top), @bottom.mul(other.bottom))
}

pub fn Number.over(self, positive: Number) -> Number {
  reduced(@top.mul(positive.bottom), @bottom.mul(positive.top))
}

pub fn Number.is_below(self, other: Number) -> Bool { @minus(other).top.sign() < 0 }

pub fn Number.floor(self) -> Int {
  divided(@top, @bottom).to_int() else panic("a model's number is small")
}

// Three places, with a half rounded up, and a mark if anything was lost.
pub fn Number.decimal(self) -> Text {
  scaled = @times(number(1000))
  thousandths = scaled.plus(number(1, 2)).floor()
  mark = if scaled == number(thousandths) { "" } else { "~" }
  "{mark}{thousandths / 1000}.{(thousandths % 1000).zero_pad(3)}"
}

pub fn Number.nearest_steps(self, step: Number) -> Int { @over(step).plus(number(1, 2)).floor() }

pub fn Number.steps_rounded_up(self, step: Number) -> Int {
  -number(0).minus(self).over(step).floor()
}
