// Amounts of money. They're exact, in hundredths of a household's currency.

pub type Money = Decimal(2)

// A form shows the message that follows each `where`.
pub type Price = Money where 0.01 <= it <= 1_000_000, "Enter an amount from 0.01 to 1,000,000."
