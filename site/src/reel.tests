import ./course { HoleNumber, hole }
import ./launch { Launch }

test "the replay comes to rest on every contact, in order" (number: HoleNumber, launch: Launch) {
  shot = Shot.played(hole(number).layout, hole(number).pond(), launch, 0)
  var rests = List<Time>()
  for frame in 0..=last_frame(shot) {
    if frame % frames_per_contact == 60 { rests.push(time_at(shot, frame)) }
  }

  expect rests == shot.contacts().map(contact => contact.time)
  for index, contact in shot.contacts() {
    expect time_at(shot, frame_of_touch(index)) == contact.time
    expect time_at(shot, frame_of_touch(index) - 30) < contact.time
  }
}
