// Everything that the person has entered for one move.
import json { Json }
import ../dns/names
import ./progress { Tick }

pub data Job {
  domain: Text = "",
  paste: Text = "",
  old_server: Text = "",
  new_server: Text = "",
  // The domain whose mail is to move, so that the choice can't carry over to the next client's.
  moves_mail_of: Text? = none,
  chosen: Map<Text, Bool> = Map(),  // The names that were ticked or unticked by hand.
  left_out: List<Text> = [],        // The text of each unread row that's been set aside.
  ticks: List<Tick> = [],
}

pub Job is Json

pub fn Job.takes_mail(self) -> Bool {
  @moves_mail_of is not none and @moves_mail_of == names.parse_domain(@domain)
}

pub fn Job.set_takes_mail(edit self, takes_mail: Bool) {
  @moves_mail_of = if takes_mail { names.parse_domain(@domain) } else { none }
}
