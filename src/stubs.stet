// A stub is what a page shows of a curve whose other end is on another page.
import ./story { Place }

// It leaves one side of a card, and points up for an earlier page or down for a later one.
pub data Stub { place: Place, is_on_right: Bool, is_up: Bool }
