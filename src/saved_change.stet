// The form that a change to the bookings has on disk. Old logs have to stay readable, so see
// `stet doc SCHEMAS` before you edit these types, or those that they hold.
import bytes { Bytes }
import ./booking { Booking, Change, Fallback, Journey, Leg, Receipt, Tag }
import ./minute { Minute }
import ./timetable { Kilograms }

pub type SavedChange = book(SavedBooking) | release(Tag)
pub SavedChange is Bytes { is_saved = true }

// The journey's fields are saved beside the others, and not in a record of their own.
pub data SavedBooking {
  tag: Tag,
  weight: Kilograms,
  deadline: Minute,
  legs: List<Leg>,
  last_landing: Minute,
  owner_leaves: Minute?,
  fallback: Fallback? = none,
  receipt: Receipt? = none,
}

pub fn SavedChange.of(take change: Change) -> SavedChange {
  claim result.into_change() == old change

  match take change {
    :book(Booking { tag, weight, journey, fallback, receipt }) => {
      Journey { deadline, legs, last_landing, owner_leaves } = take journey
      :book(SavedBooking {
        tag,
        weight,
        deadline,
        legs,
        last_landing,
        owner_leaves,
        fallback,
        receipt,
      })
    }
    :release(tag) => :release(tag)
  }
}

pub fn SavedChange.into_change(take self) -> Change {
  match take self {
    :book(saved) => {
      SavedBooking { tag, weight, deadline, legs, last_landing, owner_leaves, fallback, receipt } =
        take saved
      journey = Journey { deadline, legs, last_landing, owner_leaves }
      :book(Booking { tag, weight, journey, fallback, receipt })
    }
    :release(tag) => :release(tag)
  }
}
