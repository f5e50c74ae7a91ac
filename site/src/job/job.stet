// Everything that the person has entered for one move.
import json { Json }
import ../dns/names { Name }
import ../dns/records { Record }
import ./progress { Tick }

// A text record of the new panel's that has been ticked, to be kept.
pub data KeptText { name: Text, text: Text }
pub KeptText is Json

// A name that's marked to be retired. It has its domain, so that it can't carry over to another.
pub data Mark { domain: Text, name: Text }
pub Mark is Json

pub data Job {
  domain: Text = "",
  paste: Text = "",
  old_server: Text = "",
  new_server: Text = "",
  // The domain whose mail is to move, so that the choice can't carry over to the next client's.
  moves_mail_of: Text? = none,
  chosen: Map<Text, Bool> = Map(),  // The names that were ticked or unticked by hand.
  left_out: List<Text> = [],        // The text of each unread row that's been set aside.
  ticks: List<Tick> = [],
  marks: List<Mark> = [],
  // The domain whose name servers are to change. The fields below only count while they do.
  changes_name_servers_of: Text? = none,
  name_servers: Text = "",
  new_paste: Text = "",
  new_left_out: List<Text> = [],
  kept: List<KeptText> = [],
}

pub Job is Json

pub fn Job.takes_mail(self) -> Bool {
  @moves_mail_of is not none and @moves_mail_of == names.parse_domain(@domain)
}

pub fn Job.set_takes_mail(edit self, takes_mail: Bool) {
  @moves_mail_of = if takes_mail { names.parse_domain(@domain) } else { none }
}

pub fn Job.marked_names(self, domain: Name) -> List<Name> {
  claim every name: Name { result.has(name) == @marks.has(Mark { domain, name }) }

  @marks.filter(mark => mark.domain == domain).map(mark => mark.name)
}

pub fn Job.set_marked(edit self, mark: Mark, is_marked: Bool) {
  // Nothing else changes, so a name that's taken back is ticked or unticked as it was.
  claim identical(self, Job { ..old self, marks: @marks })
  claim every other: Mark {
    @marks.has(other) == if other == mark { is_marked } else { (old @marks).has(other) }
  }

  @marks.retain(other => other != mark)
  if is_marked { @marks.push(mark) }
}

pub fn Job.changes_name_servers(self) -> Bool {
  @changes_name_servers_of is not none and @changes_name_servers_of == names.parse_domain(@domain)
}

pub fn Job.set_changes_name_servers(edit self, changes: Bool) {
  @changes_name_servers_of = if changes { names.parse_domain(@domain) } else { none }
}

pub fn Job.ticked_texts(self) -> List<Record> {
  @kept.map(tick => Record { name: tick.name, value: :text(tick.text) })
}

pub fn Job.set_keeps(edit self, record: Record, keeps: Bool) {
  :text(text) = record.value else panic("only text is offered")
  tick = KeptText { name: record.name, text }
  @kept.retain(other => other != tick)
  if keeps { @kept.push(tick) }
}
