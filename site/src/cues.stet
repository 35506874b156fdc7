// The moments that have a sound.
import ./play { Play }
import ./water { Time }

pub type Cue = swing | skip(count: Int) | plunge | knock | made(stars: Int)

// The cues that came after `since`, up to the play's present.
pub fn since(play: Play, since: Time) -> List<Cue> {
  var timed = List<(Time, Cue)>()
  if play.pebble is some(pebble) { timed.push((pebble.born, :plunge)) }
  if play.shot is some(shot) {
    for index, contact in shot.contacts() {
      timed.push((contact.time, if contact.is_held() { :skip(index + 1) } else { :plunge }))
    }

    if shot.knock is some(knock) { timed.push((knock.time, :knock)) }
    if play.outcome() is some(:made(stars)) { timed.push((shot.end(), :made(stars))) }
  }

  timed.filter(((time, _)) => since < time <= play.now).map(((_, cue)) => cue)
}
