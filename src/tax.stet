// Tax rates, and the time allowed for proof.

// A kind of goods that has a rate of its own, such as "spirits".
pub type Category = Text
  where 1 <= it.size <= 40 and it.bytes.all(b => b is 'a'..='z' | '0'..='9' | '-' | '_'),
    "must be 1 to 40 lower-case letters, digits, hyphens or underscores"

pub type Thousandths = Decimal(3)

// The duty on tobacco can be several times its price.
pub type Percent = Thousandths where 0 <= it <= 1_000

// How many days after the day of a sale its proof may arrive. With 0, it's needed that same day.
pub type ProofDays = Int where 0 <= it <= 3_650

// An amount in the shop's one currency.
pub type Money = Decimal(2)

// What one unit, one line or one whole sale may be worth, before tax.
pub type Price = Money where 0 <= it <= 1_000_000_000

// How many units of one line are meant.
pub type Count = Int where 0 <= it <= 10_000

// The tax on `count` units. It's rounded once, to the nearest cent, and half a cent goes up.
pub fn tax_on(price: Price, count: Count, percent: Percent) -> Money {
  claim never panics
  claim result >= 0
  claim -50_000 < result.units * 100_000 - price.units * count * percent.units <= 50_000

  (price * count).mul_div(percent.units, 100_000, :half_up)
    else panic("the types' ranges make it fit")
}

expect tax_on(10, 3, 19) == 5.70 and tax_on(10, 0, 19) == 0 and tax_on(4, 2, 150) == 12
expect tax_on(0.05, 1, 10) == 0.01 and tax_on(0.04, 1, 10) == 0 and tax_on(0.04, 10, 10) == 0.04
expect tax_on(1_000_000_000, 10_000, 1_000) == 100_000_000_000_000

pub proof fn a_return_never_raises_the_tax(
  price: Price,
  fewer: Count,
  more: Count,
  percent: Percent,
) {
  require fewer <= more
  claim tax_on(price, fewer, percent) <= tax_on(price, more, percent)
}
