// An entry of the covariance, exactly as the surveyor typed it.
import decimal

// The digits have no zero at either end, so two entries are `==` just when they're the same number.
// The magnitude is only the nearest float, which may be zero when the entry isn't.
pub type Entry {
  pub readonly is_negative: Bool,
  digits: Text,
  exponent: Int,  // The last digit stands for this power of ten.
  pub readonly magnitude: F64,
}
  claim @magnitude >= 0.0
  claim if @is_zero() { @magnitude == 0.0 and not @is_negative }

pub fn Entry.is_zero(self) -> Bool { @digits.is_empty() }

pub Entry is Shown {
  fn text(self) -> Text {
    "{if @is_negative { "-" } else { "" }}0{@digits}e{@exponent}"
  }
}

pub Entry is FromText {
  misfit = "has to be a number, such as 0.5 or 1e-8"

  fn read(text: Str) -> Entry? {
    written = try decimal.split(text)
    (digits, exponent) = written.significant()
    if digits.is_empty() {
      return Entry { is_negative: false, digits, exponent, magnitude: 0.0 }
    }

    Entry {
      is_negative: written.is_negative,
      digits,
      exponent,
      magnitude: (try text.to_float()).abs(),
    }
  }
}
