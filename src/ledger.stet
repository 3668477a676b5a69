// A set of swaps that have nobody in common.

import ./shapes { Shape, Shapes }
import ./swap { Kind, Swap }

// An open booking is a chain that may still be continued from its last person.
pub data Booking { swap: Swap, is_open: Bool = false }

// Whether the booking is honored if `swap` takes place instead of it.
pub fn Booking.is_kept_by(self, swap: Swap) -> Bool {
  claim result
    == (swap == @swap
      or (@is_open
        and swap.kind is :chain
        and @swap.kind is :chain
        and @swap.people.is_prefix_of(swap.people)))

  if @is_open and @swap.kind is :chain and swap.kind is :chain {
    return swap.people.first_items(@swap.people.size) == @swap.people
  }

  swap == @swap
}

// Which booking a person is in, and their position among its people.
data Seat { key: Text, at: Size }

// A booking's key is its first person, and `seats` leads to it from each of its people.
pub type Ledger {
  pub readonly bookings: Map<Text, Booking>,
  seats: Map<Text, Seat>,
  shapes: Shapes,
}
  claim every key, booking in @bookings { booking.swap.people.first() == key }
  claim every key, booking in @bookings {
    every person in booking.swap.people { @seats.get(person) is some(seat) and seat.key == key }
  }
  claim every person, seat in @seats {
    @bookings.get(seat.key) is some(booking) and booking.swap.people.get(seat.at) == person
  }
  claim every key: Text, shape: Shape {
    @shapes.has(key, shape)
      == (@bookings.get(key) is some(booking) and shape == Shape.of(booking.swap))
  }

pub fn Ledger.new() -> Ledger {
  Ledger { bookings: Map(), seats: Map(), shapes: Shapes.new() }
}

pub fn Ledger.booking_of(self, person: Str) -> read Booking? {
  @bookings.get((try @seats.get(person)).key)
}

pub fn Ledger.open_chain_ending_at(self, person: Str) -> read Swap? {
  booking = try @booking_of(person)
  if booking.is_open and booking.swap.people.last() == person { booking.swap } else { none }
}

// Whether a booking has one person give to the other. A long swap takes no longer than a short one.
pub fn Ledger.has_handover(self, giver: Str, receiver: Str) -> Bool {
  seat = @seats.get(giver) else return false
  swap = @bookings[seat.key].swap
  seat.at < swap.giver_count() and swap.people[swap.after(seat.at)] == receiver
}

pub fn Ledger.swaps(self) -> List<Swap> { @bookings.map((_, booking) => booking.swap) }

// One of the swaps of this kind that have more than `limit` people.
pub fn Ledger.swap_longer_than(self, kind: Kind, limit: Size) -> read Swap? {
  claim match result {
    some(swap) => swap.kind == kind and swap.people.size > limit and @swaps().has(swap)
    none => every _, booking in @bookings {
      if booking.swap.kind == kind { booking.swap.people.size <= limit }
    }
  }

  prove every key, booking in @bookings { @shapes.has(key, Shape.of(booking.swap)) }
  @bookings[try @shapes.key_longer_than(kind, limit)].swap
}

// Whether the person has a booking that `swap` would break.
fn Ledger.clashes(self, person: Str, swap: Swap) -> Bool {
  @booking_of(person) is some(booking) and not booking.is_kept_by(swap)
}

// The first of a swap's people who has a booking that it would break.
pub fn Ledger.first_clash(self, swap: Swap) -> Text? {
  claim (result is none) == every person in swap.people { not @clashes(person, swap) }
  claim if result is some(person) { swap.people.has(person) and @clashes(person, swap) }

  // A swap can only keep the booking that starts with the same person.
  first = try swap.people.first()
  if @clashes(first, swap) { return first }
  swap.people.first_where(person => @seats.get(person) is some(seat) and seat.key != first)
}

// Adds a booking, in place of the one that it repeats or continues.
pub fn Ledger.book(edit self, booking: Booking) {
  require not booking.swap.people.is_empty()
  claim every person: Text {
    @booking_of(person)
      == if booking.swap.people.has(person) { booking } else { (old self).booking_of(person) }
  }

  if @first_clash(booking.swap) is not none { panic("a booking breaks no other") }

  key = booking.swap.people[0]
  prove every person in booking.swap.people {
    if @seats.get(person) is some(seat) { seat.key == key }
  }

  for at, person in booking.swap.people { @seats[person] = Seat { key, at } }
  if @bookings.get(key) is some(earlier) { @shapes.remove(key, Shape.of(earlier.swap)) }
  @shapes.add(key, Shape.of(booking.swap))
  @bookings[key] = booking
}

// Removes a person's booking, which frees everyone in it, and returns its swap.
pub fn Ledger.release(edit self, person: Str) -> Swap? {
  claim result == (old self).booking_of(person)?.swap
  claim every other: Text {
    if result is some(swap) and swap.people.has(other) {
      @booking_of(other) is none
    } else {
      @booking_of(other) == (old self).booking_of(other)
    }
  }

  key = (try @seats.get(person)).key
  booking = @bookings.swap_remove(key) else panic("every key leads to a booking")
  for member in booking.swap.people { _ = @seats.swap_remove(member) }
  prove every _, seat in @seats { seat.key != key }
  @shapes.remove(key, Shape.of(booking.swap))
  booking.swap
}
