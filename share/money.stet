// Amounts of money. They're exact, in hundredths of a household's currency.

pub type Money = Decimal(2)

// A form shows the message that follows each `where`.
pub type Price = Money where 0.01 <= it <= 1_000_000, "Enter an amount from 0.01 to 1,000,000."

// Each of these is counted in hundredths.
pub table Currency | code: Str | label: Str {
  usd              | "USD"     | "US dollars"
  eur              | "EUR"     | "Euros"
  gbp              | "GBP"     | "Pounds sterling"
  cad              | "CAD"     | "Canadian dollars"
  aud              | "AUD"     | "Australian dollars"
  chf              | "CHF"     | "Swiss francs"
  sek              | "SEK"     | "Swedish kronor"
  inr              | "INR"     | "Indian rupees"
  brl              | "BRL"     | "Brazilian reais"
}
