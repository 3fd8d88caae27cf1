// Plans and slots as plain numbers, to compare with a model's answer or with a list in a test.

import ./draft { Slot }
import ./model { Booking }
import ./timetable { Plan }

// Each run's task, worker and start.
pub fn placed(plan: Plan) -> List<(Int, Int, Int)> {
  plan.runs.map(run => (Int(run.task), Int(run.worker), Int(run.start)))
}

pub fn booking_of(slot: Slot) -> Booking {
  Booking { task: Int(slot.task), worker: Int(slot.worker), start: slot.start, finish: slot.finish }
}

// In order of task.
pub fn bookings(plan: Plan) -> List<Booking> {
  plan.runs.map(run => booking_of(timetable.slot_of(run))).sorted_by(booking => booking.task)
}
