// How far a part has got.
import ./days { Day }

// The day that a result came in, and the deadline that it had on that day.
pub data Delivery { day: Day, due_then: Day }

pub type Status = working | returned | submitted(Delivery) | accepted(Delivery) | taken_back

// Whether its holder still has it to do.
pub fn Status.is_in_hand(self) -> Bool { self is :working | :returned }

// Whether its asker still has it to accept.
pub fn Status.is_outstanding(self) -> Bool { self is :working | :returned | :submitted(_) }

pub fn Status.delivery(self) -> Delivery? {
  match self {
    :submitted(delivery) | :accepted(delivery) => delivery
    else => none
  }
}
