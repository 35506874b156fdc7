// The replay's timeline. Each contact gets the same number of frames, however fast the ball was.
import ./shot { Shot }
import ./water { Time }

pub const frames_per_contact = 120

// The ball comes in, rests on the water from the first of these frames to the second, and leaves.
const touch_frame = 45
const leave_frame = 72

// The ball is shown for this many meters on each side of a contact.
const run_up = 1.7

pub fn last_frame(shot: Shot) -> Int { shot.contacts().size * frames_per_contact - 1 }

pub fn contact_index(frame: Int) -> Int { frame / frames_per_contact }

pub fn frame_of_touch(index: Int) -> Int { index * frames_per_contact + touch_frame }

pub fn time_at(shot: Shot, frame: Int) -> Time {
  contact = shot.contacts()[contact_index(frame)]
  within = frame % frames_per_contact
  frames_away = min(within - touch_frame, 0) + max(within - leave_frame, 0)
  seconds = min(run_up / contact.motion.length(), 0.3)
  contact.time + (1000.0 * seconds * F64(frames_away) / F64(touch_frame)).to_int_clamped(-999, 999)
}
