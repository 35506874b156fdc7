// A shot's contacts, kept together with the pond that they were made in.
import ./ball { Ball }
import ./contact { Contact, Tally }
import ./water { Pond, Ripple, Surface, Time }

pub type Wake { pub readonly pond: Pond, pub readonly tally: Tally }
  // The pond is what gets drawn, in play and in the replay. Each contact met just the water that it
  // has at that time and place, even though later contacts have added ripples to it.
  claim every contact in @tally.contacts {
    if @pond.surface(contact.time) returns surface { lies_on(contact, surface) }
  }

spec fn lies_on(contact: Contact, surface: Surface) -> Bool {
  opaque
  identical(contact.water, surface.at(contact.place.spot()))
}

pub fn Wake.new(pond: Pond) -> Wake { Wake { pond, tally: Tally() } }

// The ball has come down on the water. That makes one contact, and one ripple.
pub fn Wake.touch(edit self, ball: Ball, time: Time) -> Contact {
  require @tally.is_open(time)
  claim identical(@tally.contacts, old @tally.contacts + [result])
  claim identical(@pond.ripples, old @pond.ripples + [ripple_of(result)])

  water = @pond.surface(time).at(ball.place.spot())
  place = ball.place.spot().at_height(water.height)
  contact = Contact { time, place, motion: ball.motion, spin: ball.spin, water }
  spec before = @pond
  @tally.add(contact)
  @pond.add(ripple_of(contact))

  // The new ripple is born no sooner than any contact, so it changes none of their water.
  prove every earlier in @tally.contacts {
    identical(@pond.surface(earlier.time), before.surface(earlier.time))
  }

  contact
}

fn ripple_of(contact: Contact) -> Ripple {
  splash = if contact.is_held() { water.Splash.skip } else { water.Splash.plunge }
  Ripple { splash, center: contact.place.spot(), born: contact.time }
}
