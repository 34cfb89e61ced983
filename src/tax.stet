// Tax rates, and the time allowed for proof.

// A kind of goods that has a rate of its own, such as "spirits".
pub type Category = Text
  where 1 <= it.size <= 40 and it.bytes.all(b => b is 'a'..='z' | '0'..='9' | '-' | '_'),
    "must be 1 to 40 lower-case letters, digits, hyphens or underscores"

pub type Thousandths = Decimal(3)

// The duty on tobacco can be several times its price.
pub type Percent = Thousandths where 0 <= it <= 1_000

// How many days after the day of a sale its proof may arrive. With 0, it's needed that same day.
pub type ProofDays = Int where 0 <= it <= 3_650

// An amount in the shop's one currency.
pub type Money = Decimal(2)

// What one unit, one line or one whole sale may be worth, before tax.
pub type Price = Money where 0 <= it <= 1_000_000_000
