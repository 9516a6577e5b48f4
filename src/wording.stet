// Phrases that several of the server's messages use.
import time { Date }
import zone

pub fn long_date(date: Date) -> Text { zone.format("%B %-d, %Y", date.start_of_day()) }
