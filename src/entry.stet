// An entry of the covariance, a sigma or a correlation, exactly as the surveyor typed it.
import decimal

// The limit is that of `decimal.Written.significant`.
type Exponent = Int where -(1 << 57) <= it <= 1 << 57

// The digits have no zero at either end, so two entries are `==` just when they're the same number.
// The magnitude is only the nearest float, which may be zero when the entry isn't.
pub type Entry {
  pub readonly is_negative: Bool,
  digits: Text,
  exponent: Exponent,  // The last digit stands for this power of ten.
  pub readonly magnitude: F64,
}
  claim @magnitude >= 0.0
  claim if @is_zero() { @magnitude == 0.0 and not @is_negative }

pub fn Entry.is_zero(self) -> Bool { @digits.is_empty() }

// Whether it's farther from zero than the limit is. The digits decide where the floats can't.
pub fn Entry.is_beyond(self, limit: Entry) -> Bool {
  require limit.magnitude > 0.0

  if @magnitude != limit.magnitude { return @magnitude > limit.magnitude }
  (@exponent + @digits.size, @digits[..]) > (limit.exponent + limit.digits.size, limit.digits[..])
}

// A float loses the digits of a variance below about 1e-308. This is how many places its root has
// to be shifted to come near 1, or 0 if a float holds the variance as it is.
pub fn Entry.root_shift(self) -> Exponent {
  if @is_zero() or @magnitude >= F64.smallest_normal() { return 0 }
  -(@exponent + @digits.size) / 2
}

// The float that's nearest to the magnitude times 10^places. It's infinite if that's too large.
pub fn Entry.shifted(self, places: Int) -> F64 {
  require -(1 << 58) <= places <= 1 << 58

  if places == 0 { return @magnitude }
  "0{@digits}e{@exponent + places}".to_float() else F64.infinity()
}

// The magnitude's square root, which a float may hold even where it can't hold the magnitude.
pub fn Entry.root(self) -> F64 {
  claim if @is_zero() or 1e-50 <= @magnitude <= 1e10 { 0.0 <= result <= 1.1e5 }

  shift = @root_shift()
  if shift == 0 { return @magnitude.sqrt() }
  @shifted(2 * shift).sqrt() * F64.from_decimal(1, -shift)
}

pub Entry is Shown {
  fn text(self) -> Text {
    "{if @is_negative { "-" } else { "" }}0{@digits}e{@exponent}"
  }
}

pub Entry is FromText {
  misfit = "has to be a number, such as 0.5 or 1e-8"

  fn read(text: Str) -> Entry? {
    written = try decimal.split(text)
    (digits, exponent) = written.significant()
    if digits.is_empty() {
      return Entry { is_negative: false, digits, exponent, magnitude: 0.0 }
    }

    Entry {
      is_negative: written.is_negative,
      digits,
      exponent,
      magnitude: (try text.to_float()).abs(),
    }
  }
}
