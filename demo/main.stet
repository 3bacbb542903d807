// A notepad that uses the package. A right-handed writer's hand lands before the pen, they write
// three strokes, and then they swipe with a finger of the other hand.

import palmrest { Contact, Event, Point, Sorter, StrokeId }

type Notepad { ink: List<Point> = [], finger_marks: Map<StrokeId, List<Point>> = Map() }

// This is all that an application has to do with the events.
fn Notepad.apply(edit self, events: [Event]) {
  for event in events {
    match event {
      :pen(:down(at)) => @ink.push(at)
      :pen(:hover(_) | :away) => {}
      :began(stroke, contact) => {
        @finger_marks[stroke] = [contact.at]
        Console.print("  stroke {Int(stroke)} begins")
      }
      :moved(stroke, contact) => @finger_marks[stroke].push(contact.at)
      :lifted(stroke) => Console.print("  stroke {Int(stroke)} is held")
      :released(stroke) => Console.print("  stroke {Int(stroke)} is finished")
      :canceled(stroke) => {
        @finger_marks.swap_remove(stroke)
        Console.print("  stroke {Int(stroke)} is taken back")
      }
    }
  }
}

fn contact(id: Int, x: F64, y: F64, size: F64) -> Contact {
  Contact { id, at: Point { x, y }, size }
}

fn main() {
  var sorter = Sorter(), notepad = Notepad {}

  Console.print("A knuckle and the heel of the hand land, each as small as a fingertip.")
  notepad.apply(sorter.touch(0ms, contact(1, 185.0, 115.0, size: 8.0)))
  notepad.apply(sorter.touch(20ms, contact(2, 200.0, 145.0, size: 11.0)))

  Console.print("The heel spreads.")
  notepad.apply(sorter.touch(90ms, contact(2, 202.0, 148.0, size: 27.0)))

  for stroke in 0..3 {
    start = 300ms + stroke * 200ms
    for step in 0..10 {
      tip = Point { x: 150.0 + F64(stroke) * 4.0, y: 90.0 + F64(step) }
      notepad.apply(sorter.pen(start + step * 10ms, :down(tip)))
    }

    notepad.apply(sorter.pen(start + 100ms, :hover(Point { x: 160.0, y: 90.0 })))
    Console.print("The pen writes. The writing hand is {sorter.hand()?.name else "not yet known"}.")
  }

  Console.print("A finger of the other hand swipes.")
  for step in 0..10 {
    finger = contact(3, 90.0, 130.0 - F64(step) * 5.0, size: 10.0)
    notepad.apply(sorter.touch(900ms + step * 10ms, finger))
  }

  notepad.apply(sorter.lift(3))

  Console.print("The hand lifts.")
  notepad.apply(sorter.lift_all())
  strokes = notepad.finger_marks.size.with_noun("finger stroke", "finger strokes")
  Console.print("The page has {notepad.ink.size} points of ink and {strokes}.")
}
