// Who wrote something on a permit and when, as it's shown.
import time { Date }
import ./dates { day_label }

pub data Signed { by: Text, day: Date }

pub fn Signed.label(self) -> Text { "{day_label(@day)} by {@by}" }

// The end of a loan. It has a Signed's fields for the reason that `terms.Review` gives.
pub data SignOff { by: Text, day: Date, findings: Text }

pub fn SignOff.signed(self) -> Signed { Signed { by: @by, day: @day } }
