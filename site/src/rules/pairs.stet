// A sender and an addressee, such as those of the mail that's being followed.
import ./letters { Envelope }
import ./treaties { Office }

pub data Pair { from: Office, to: Office } where from != to

pub fn Pair.reversed(self) -> Pair { Pair { from: @to, to: @from } }

// The addressee writes next, to `office`. If that's the addressee itself, it's next already.
pub fn Pair.passed_on(self, office: Office) -> Pair {
  if office == @to { self } else { Pair { from: @to, to: office } }
}

// Whatever was followed before, choosing two countries in turn follows the mail between them.
claim every before: Pair {
  every wanted: Pair { before.passed_on(wanted.from).passed_on(wanted.to) == wanted }
}

pub fn Pair.joins(self, a: Office, b: Office) -> Bool {
  (@from, @to) == (a, b) or (@from, @to) == (b, a)
}

pub fn Pair.matches(self, envelope: Envelope) -> Bool {
  envelope.sender == @from and envelope.addressee == @to
}
