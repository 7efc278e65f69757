// The warnings that tests expect on standard error.

pub fn end_warning(pier: Str) -> Text {
  "wakes: warning: {pier} is less than 100 m from an end of the survey, so its waves may be shown "
    + "too low\n"
}

pub fn midnight_warning(service: Str, departure: Str) -> Text {
  "wakes: warning: {service} leaves at {departure}, over 12 hours before the departure listed before "
    + "it; hours from 24 mean the next day\n"
}

pub const margins_warning =
  "wakes: warning: no service has early_s or late_s, so the plan may fail if "
    + "boats run a few seconds early or late\n"

pub fn join_warning(first: Str, second: Str) -> Text {
  "wakes: warning: the slow zones from {first} m and from {second} m aren't joined, since that "
    + "would put a pier over its limit\n"
}
