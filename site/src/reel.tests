import ./course { HoleNumber }
import ./launch { Launch }
import ./swings { shot_on }

test "the replay comes to rest on every contact, in order" (number: HoleNumber, launch: Launch) {
  shot = shot_on(number, launch)
  var rests = List<Time>()
  for frame in 0..=last_frame(shot) {
    if frame % frames_per_contact == 60 { rests.push(time_at(shot, frame)) }
  }

  expect rests == shot.contacts().map(contact => contact.time)
  for index, contact in shot.contacts() {
    expect time_at(shot, frame_of_touch(index)) == contact.time
    expect time_at(shot, frame_of_touch(index) - 30) < contact.time
  }
}
