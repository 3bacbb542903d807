// Whole sessions of made-up writers, at 100 reports a second. For each word the hand lands in two
// patches ahead of the pen, spreads, and slides along with it, while the other hand taps with a
// finger that spreads too.

import palmrest { Contact, ContactId, Event, Hand, Pen, Point, Sorter, StrokeId }
import random
import ./helpers { contact }

const heel = 1
const knuckle = 2
const other_finger = 3

// An application that keeps, for each stroke on its page, the contact that made it.
type Page { sorter: Sorter, time: Duration = 0s, marks: Map<StrokeId, ContactId> = Map() }

fn Page.draw(edit self, events: [Event]) {
  for event in events {
    match event {
      :began(stroke, source) => @marks[stroke] = source.id
      :canceled(stroke) => @marks.swap_remove(stroke)
      :pen(_) | :moved(_, _) | :lifted(_) | :released(_) => {}
    }
  }
}

fn Page.touch(edit self, patch: Contact) { @draw(@sorter.touch(@time, patch)) }

fn Page.pen(edit self, pen: Pen) { @draw(@sorter.pen(@time, pen)) }

fn between(edit rng: random.Rng, low: F64, high: F64) -> F64 { low + rng.float() * (high - low) }

fn Page.write_word(edit self, edit rng: random.Rng, hand: Hand, senses_hover: Bool) {
  side = if hand == :right { 1.0 } else { -1.0 }
  heel_across = side * between(edit rng, 30.0, 70.0)
  heel_down = between(edit rng, -20.0, 70.0)  // It's beyond the tip if the hand is hooked.
  first_size = between(edit rng, 6.0, 14.0)
  full_size = between(edit rng, 26.0, 55.0)
  spreading = between(edit rng, 5.0, 25.0)  // This and the next three count frames.
  heel_lands = rng.below(10)
  knuckle_lands = rng.below(10)
  pen_lands = rng.between(10, 100)

  for frame in 0..pen_lands + 80 {
    @time += 10ms
    tip = Point { x: 200.0 + F64(max(frame - pen_lands, 0)) * 0.3, y: 100.0 }
    x = tip.x + heel_across + between(edit rng, -0.5, 0.5)
    y = tip.y + heel_down + between(edit rng, -0.5, 0.5)
    if frame >= heel_lands {
      spread = (F64(frame - heel_lands) / spreading).clamp(0.0, 1.0)
      @touch(contact(heel, x, y, first_size + spread * (full_size - first_size)))
    }

    if frame >= knuckle_lands { @touch(contact(knuckle, x - side * 10.0, y - 25.0, 8.0)) }

    writing = frame - pen_lands
    if writing >= 0 and writing % 40 < 30 {
      @pen(:down(tip))
    } else if senses_hover and writing >= -10 {
      @pen(:hover(tip))
    } else if writing % 40 == 30 {
      @pen(:away)
    }

    if writing == 50 {
      // A tap close to the pen would be taken for a palm until the hand is known, and a broad one
      // until the belief has taken its last step.
      size = between(edit rng, 12.0, 22.0)
      tap_across = if @sorter.hand() is none or size >= 19.5 { 170.0 } else { 70.0 }
      tap = contact(other_finger, tip.x - side * tap_across, 120.0, between(edit rng, 2.0, 12.0))
      @touch(tap)
      @touch(Contact { ..tap, size })
    }

    if writing == 60 { @draw(@sorter.lift(other_finger)) }
  }

  @pen(:away)
  @draw(@sorter.lift_all())
  @time += rng.between(100, 2000) * 1ms
}

test "a writer's hand leaves no marks, every tap is kept, and the hand is learned" (seed: u32) {
  var rng = random.new(seed), page = Page { sorter: Sorter() }
  hand: Hand = if rng.chance(0.5) { :left } else { :right }
  senses_hover = rng.chance(0.5)
  for _ in 0..5 { page.write_word(edit rng, hand, senses_hover) }

  expect page.marks.values() == List.filled(5, other_finger)
  expect page.sorter.hand() == hand
}
