// Sorts what touches a pen tablet into writing, deliberate fingers and a resting hand.
//
// Give a Sorter each of the tablet's reports, and act on the events that it returns.

pub module

must only panic explicitly

import ./input

pub type Point = input.Point
pub type ContactId = input.ContactId
pub type Contact = input.Contact
pub type Pen = input.Pen

// Names the marks of one forwarded contact. Unlike a ContactId, a Sorter never uses one twice, so
// taking back a stroke's marks can't erase those of an earlier one.
pub type StrokeId = distinct Int

pub type Event =
  | pen(Pen)
  | began(StrokeId, Contact)
  | moved(StrokeId, Contact)
  | released(StrokeId)  // The stroke is finished, and its marks stay.

// A contact's position or size wasn't a finite number, or its size was negative.
pub data InvalidContact { id: ContactId }

InvalidContact is Shown {
  fn text(self) -> Text {
    "contact {@id} needs a finite position and a finite size of 0 or more"
  }
}

pub type Sorter { strokes: Map<ContactId, StrokeId>, stroke_count: Int }

pub fn Sorter.new() -> Sorter { Sorter { strokes: Map(), stroke_count: 0 } }

// Takes a report of the pen. The first event is always that report.
pub fn Sorter.pen(edit self, pen: Pen) -> List<Event> { [:pen(pen)] }

// Takes a report of a contact, which has just landed unless its id is already on the glass.
pub fn Sorter.touch(edit self, contact: Contact) -> List<Event> fails InvalidContact {
  if not contact.is_valid() { fail InvalidContact { id: contact.id } }
  if @strokes.get(contact.id) is some(stroke) { return [:moved(stroke, contact)] }

  stroke = StrokeId(@stroke_count)
  @stroke_count += 1
  @strokes[contact.id] = stroke
  [:began(stroke, contact)]
}

// Takes the report that a contact has left the glass. An id that isn't on the glass does nothing.
pub fn Sorter.lift(edit self, id: ContactId) -> List<Event> {
  stroke = @strokes.swap_remove(id) else return []
  [:released(stroke)]
}

// Lifts every contact. Call it when reports stop coming, as when the window loses the focus.
pub fn Sorter.lift_all(edit self) -> List<Event> {
  var events = List<Event>()
  for id in @strokes.keys() { events.append(@lift(id)) }
  events
}
