// A loan as someone saw it when they decided what to do with it. The page fills these in from the
// permit that it shows, and the server compares them with the loan as it's saved.
import ./dates { Dates }

// A tab from before there were transfers doesn't send their count.
pub data Terms { number: Int, dates: Dates, transfers: Int = 0 }

pub fn Terms.new<T>(number: Int, dates: Dates, transfers: [T]) -> Terms {
  Terms { number, dates, transfers: transfers.size }
}

// A return is decided on the log too. This has the terms' fields and not a Terms, even a flattened
// one, since a tab that's open during an upgrade is refused if the names in its call have changed.
pub data Review { number: Int, dates: Dates, transfers: Int = 0, log_entries: Int }

pub fn Review.new(terms: Terms, log_entries: Int) -> Review {
  Terms { number, dates, transfers } = terms  // A new field won't compile until it's added here.
  Review { number, dates, transfers, log_entries }
}

pub fn Review.terms(self) -> Terms {
  Terms { number: @number, dates: @dates, transfers: @transfers }
}
