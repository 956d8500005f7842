// The marks that a judge may give.
import ./fraction { Fraction, Ratio }

pub type Increment = Fraction where it.numerator.sign() > 0

// The wording is the rulebook's own, such as "0 to 10 step 0.25".
pub data Range { low: Fraction, high: Fraction, step: Increment?, wording: Text }

pub spec fn Range.allows(self, mark: Ratio) -> Bool {
  not mark.is_below(@low.value()) and not @high.value().is_below(mark) and @has_step_at(mark)
}

pub spec fn Range.has_step_at(self, mark: Ratio) -> Bool {
  if @step is some(step) { mark.minus(@low.value()).is_multiple_of(step.value()) }
}

pub fn Range.spans(self, mark: Fraction) -> Bool {
  not mark.is_below(@low) and not @high.is_below(mark)
}

pub fn Range.is_on_step(self, mark: Fraction) -> Bool {
  claim result == @has_step_at(mark.value())

  step = @step else return true
  offset = mark.minus(@low)
  offset.is_multiple_of(step)
}

pub proof fn Range.treats_equals_alike(self, first: Ratio, second: Ratio) {
  require first.equals(second)
  claim @allows(first) == @allows(second)

  if @step is some(step) {
    fraction.equals_are_multiples_alike(
      first.minus(@low.value()),
      second.minus(@low.value()),
      step.value(),
    )
  }
}
