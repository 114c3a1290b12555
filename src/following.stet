// How strongly each player follows each other one in a passage: the fraction of the lateness that
// they hear by which they put off their next note.
import ./metronome { ClickTakes }
import ./uncertainty { Resampled }
import ./units { Player }

pub type Strength =
  | measured(Resampled)
  | too_few_notes
  | too_broken_up  // most of the passage is in short stretches
  | inseparable    // the timings don't vary enough to tell whom the listener responds to

// What a listener heard of one other player, and did about it.
pub data Link { listener: Player, other: Player, shared_notes: Size, strength: Strength }

pub data Following {
  links: List<Link>,  // for each direction between every two players in the passage
  click_takes: ClickTakes = Set(),  // where they follow a metronome too
  is_tempo_bent: Bool = false,  // whether they bend the tempo together, which widens the margins
}

pub fn Following.link(self, listener: Player, other: Player) -> read Link {
  @links.first_where(link => link.listener == listener and link.other == other)
    else panic("two different players in a passage always have a link")
}
