// How replies and the log write a time.
import time

// A whole second has no fraction.
pub fn time_text(moment: Moment) -> Text { time.format(moment).replace(".000Z", "Z") }
