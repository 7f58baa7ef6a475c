// Amounts in naira, exact to the kobo.

pub type Naira = Decimal(2)
pub type Price = Naira where it >= 0, "can't be negative"
