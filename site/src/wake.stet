// A shot's contacts, kept together with the pond that they were made in.
import ./ball { Ball }
import ./contact { Contact, Tally }
import ./water { Pond, Ripple, Surface, Time }

// `found` is the pond as it was before the first contact.
pub type Wake { pub readonly found: Pond, pub readonly pond: Pond, pub readonly tally: Tally }
  // A shot adds one ripple for each contact, and does nothing else to the pond.
  claim identical(@pond.ripples, @found.ripples + @tally.contacts.map(ripple_of))
  claim identical(@pond, Pond { ..@found, ripples: @pond.ripples })
  // The pond is what gets drawn, in play and in the replay. Each contact met just the water that it
  // has at that time and place, even though later contacts have added ripples to it.
  claim every contact in @tally.contacts {
    if @pond.surface(contact.time) returns surface { lies_on(contact, surface) }
  }
  claim every contact in @tally.contacts { identical(contact.place.z, contact.water.height) }

spec fn lies_on(contact: Contact, surface: Surface) -> Bool {
  opaque
  identical(contact.water, surface.at(contact.place.spot()))
}

pub fn Wake.new(pond: Pond) -> Wake { Wake { found: pond, pond, tally: Tally() } }

// The ball has come down on the water. That makes one contact, and one ripple.
pub fn Wake.touch(edit self, ball: Ball, time: Time) -> Contact {
  require @tally.is_open(time)
  claim identical(@tally.contacts, old @tally.contacts + [result])
  claim identical(@pond.ripples, old @pond.ripples + [ripple_of(result)])
  claim identical(@found, old @found)
  claim every then: Time {
    if then <= time { identical(@pond.surface(then), (old @pond).surface(then)) }
  }

  claim identical(result.water, (old @pond).surface(time).at(ball.place.spot()))

  // It's judged on how the ball really came in.
  claim result.time == time and identical(result.place.spot(), ball.place.spot())
  claim identical(result.motion, ball.motion) and identical(result.spin, ball.spin)

  water = @pond.surface(time).at(ball.place.spot())
  place = ball.place.spot().at_height(water.height)
  contact = Contact { time, place, motion: ball.motion, spin: ball.spin, water }
  spec before = @pond
  @tally.add(contact)
  @pond.add(ripple_of(contact))

  // The new ripple is born no sooner than any contact, so it changes none of their water.
  prove every earlier in @tally.contacts {
    identical(@pond.surface(earlier.time), before.surface(earlier.time))
  }

  contact
}

pub fn ripple_of(contact: Contact) -> Ripple {
  claim result.born == contact.time and identical(result.center, contact.place.spot())
  claim result.splash == if contact.is_held() { water.Splash.skip } else { water.Splash.plunge }

  splash = if contact.is_held() { water.Splash.skip } else { water.Splash.plunge }
  Ripple { splash, center: contact.place.spot(), born: contact.time }
}
