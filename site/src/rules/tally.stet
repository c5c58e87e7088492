// How many of one item are owned, and what has been decided about them.
import json { Json }

pub type Quantity = Int where 1 <= it <= 9999, "Enter a whole number from 1 to 9,999."
pub type Count = Int where 0 <= it <= 9999, "Enter a whole number from 0 to 9,999."

pub table Verdict | label: Str      | outcome: Str {
  keep            | "Keep"          | "kept"
  sell            | "Sell"          | "to sell"
  give            | "Give away"     | "to give"
  box             | "Box for later" | "boxed"
}

// The verdicts that let a thing go.
pub type Parting = Verdict where it is (:sell | :give)

// How many get each verdict.
pub data Shares { kept: Count = 0, sold: Count = 0, given: Count = 0, boxed: Count = 0 }
Shares is Json

pub fn Shares.total(self) -> Int { @kept + @sold + @given + @boxed }

pub fn Shares.count(self, verdict: Verdict) -> Count {
  match verdict {
    :keep => @kept
    :sell => @sold
    :give => @given
    :box => @boxed
  }
}

// Most claims speak of verdicts, but the totals and the fit read the fields.
pub proof fn each_verdict_has_its_own_share(shares: Shares) {
  claim shares.count(:keep) == shares.kept and shares.count(:box) == shares.boxed
  claim shares.count(:sell) == shares.sold and shares.count(:give) == shares.given
}

pub fn Shares.set(edit self, verdict: Verdict, count: Count) {
  match verdict {
    :keep => @kept = count
    :sell => @sold = count
    :give => @given = count
    :box => @boxed = count
  }
}

pub type Tally {
  pub readonly owned: Quantity,
  pub readonly shares: Shares,
  // These have had no verdict yet.
  pub readonly waiting: Count,
}
  claim @shares.total() + @waiting == @owned

pub Tally is Json

pub fn Tally.new(owned: Quantity) -> Tally {
  claim result.owned == owned and result.waiting == owned

  Tally { owned, shares: Shares {}, waiting: owned }
}

// Boxing something only puts off the decision.
pub fn Tally.undecided(self) -> Int { @waiting + @shares.boxed }

// The brief's first rule, in its own words.
pub proof fn quantities_add_up(tally: Tally) {
  claim tally.shares.kept + tally.shares.sold + tally.shares.given + tally.undecided()
    == tally.owned
}

// How many will come to the new home, unless more are let go.
pub fn Tally.staying(self) -> Count {
  claim result == @owned - @shares.sold - @shares.given

  @shares.kept + @undecided()
}

pub fn Tally.is_going(self) -> Bool {
  claim result == (@shares.sold + @shares.given == @owned)

  @staying() == 0
}

// Gives one verdict to all that are waiting.
pub fn Tally.decide(edit self, verdict: Verdict) {
  claim @owned == old @owned and @waiting == 0
  claim every other: Verdict {
    @shares.count(other)
      == (old @shares).count(other) + (if other == verdict { old @waiting } else { 0 })
  }

  @shares.set(verdict, @shares.count(verdict) + @waiting)
  @waiting = 0
}

// Takes back one verdict, so that those who had it are waiting again.
pub fn Tally.reopen(edit self, verdict: Verdict) {
  claim @owned == old @owned
  claim every other: Verdict {
    @shares.count(other) == (if other == verdict { 0 } else { (old @shares).count(other) })
  }

  @waiting += @shares.count(verdict)
  @shares.set(verdict, 0)
}

// The tally once all that are staying have been let go.
pub fn Tally.after_letting_go(self, verdict: Parting) -> Tally {
  claim result.owned == @owned and result.staying() == 0
  claim result.shares.count(verdict) == @shares.count(verdict) + @staying()

  var tally = self
  tally.reopen(:keep)
  tally.reopen(:box)
  tally.decide(verdict)
  tally
}

// The tally once all that are owned have this verdict, whatever they had before.
pub fn Tally.with_one_verdict(self, verdict: Verdict) -> Tally {
  claim result.owned == @owned and result.shares.count(verdict) == @owned

  var tally = Tally(@owned)
  tally.decide(verdict)
  tally
}

// Replaces every verdict. Returns false if that would share out more than are owned.
pub fn Tally.divide(edit self, shares: Shares) -> Bool {
  claim result == (shares.total() <= @owned) and @owned == old @owned
  claim if result { @shares == shares } else { identical(self, old self) }

  if shares.total() > @owned { return false }
  @shares = shares
  @waiting = @owned - shares.total()
  true
}

// Corrects the quantity. If it falls below the verdicts already given, there's no telling which of
// them still stand, so they're all taken back.
pub fn Tally.recount(edit self, owned: Quantity) {
  claim @owned == owned
  claim if owned >= old @shares.total() { @shares == old @shares } else { @waiting == owned }

  if owned < @shares.total() { @shares = Shares {} }
  @owned = owned
  @waiting = owned - @shares.total()
}
